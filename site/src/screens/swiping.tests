// A finger on Tonight, where the slider lies across the way to the plan.
import random
import test_tabs { BrowserTab, css, open_blank_tab }
import /site/src/january { clock_at, first_settings }
import /site/src/reading { text_of }

with test_tabs, Clock = clock_at("20:00")

const slider = "Rehearse at"

// She's on her first hop, and has scrolled Tonight so that it can go either way.
fn on_a_phone() -> BrowserTab {
  tab = open_blank_tab()
  tab.add_touch_screen()
  tab.resize(390, 844)
  tab.store(:local, "settings", first_settings)
  tab.visit("/")
  for button in ["Hop to Thistle Swarm", "I see it", "Tonight"] { tab.click(button) }
  tab.scroll_by(css(".intro"), 0.0, 400.0)
  tab
}

fn time_shown(tab: BrowserTab) -> Text { text_of(tab, "[role=timer]") }

// Puts a finger this far along the target, and slides it by so many pixels. Returns whether the
// page scrolled.
fn swipe(tab: BrowserTab, target: Str, along: F64, right: F64, down: F64) -> Bool {
  box = tab.bounding_box(target)
  (x, y) = (along * box.width, box.height / 2.0)
  tab.finger_down(target, x, y)
  tab.finger_move(target, x + right, y + down)
  tab.finger_up()
  tab.bounding_box(target).y != box.y
}

test "a swipe that begins on the slider only scrolls the page" {
  set_time_limit(120s)
  tab = on_a_phone()
  expect swipe(tab, slider, 0.6, 0.0, each(-250.0, 250.0))
  expect time_shown(tab) == "Now 8:00 PM" and tab.value(slider) == "134"
  tab.click("Guide")
  expect text_of(tab, ".directions .eyebrow") == "Thistle Swarm · Hop 1 of 4"
}

// Brings the target to the middle of the window, as far as the page allows.
fn center(tab: BrowserTab, target: Str) {
  box = tab.bounding_box(target)
  tab.hover(target)
  moved = tab.bounding_box(target)
  tab.scroll_by(target, 0.0, moved.y + box.height / 2.0 - 422.0)
}

test "no swipe that scrolls changes anything, wherever it begins and however it slants" {
  set_time_limit(5m)
  tab = on_a_phone()
  if each(false, true) {
    tab.type(slider, "200")
    for button in ["Hop to Thistle Swarm", "I see it", "Tonight"] { tab.click(button) }
  }

  tab.click("Mark clouds")
  others: List<Text> = [
    css(".sky-map"),
    css(".time span"),
    "Mark clouds",
    css(".plan li:first-child button"),
  ]
  var rng = random.new(1), scrolls = 0
  for round in 0..24 {
    target = if round % 2 == 0 { slider } else { others[round / 2 % others.size] }
    center(tab, target)
    before = (tab.screen(), tab.value(slider))
    down = (30.0 + 170.0 * rng.float()) * (if rng.below(2) == 0 { 1.0 } else { -1.0 })
    right = down * (1.9 * rng.float() - 0.95)
    if not swipe(tab, target, 0.05 + 0.9 * rng.float(), right, down) { continue }
    scrolls += 1
    expect (tab.screen(), tab.value(slider)) == before
  }

  expect scrolls >= 20
}
