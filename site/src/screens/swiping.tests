// A finger on Tonight, where the slider lies across the way to the plan.
import random
import test_tabs { BrowserTab, css, open_blank_tab, wait }
import /site/src/january { clock_at, first_settings }
import /site/src/opening { store_settings }
import /site/src/reading { eyebrow, text_of }

with test_tabs, Clock = clock_at("20:00")

const slider = "Rehearse at"

// She's on her first hop, and has scrolled Tonight so that it can go either way.
fn on_a_phone() -> BrowserTab {
  tab = open_blank_tab()
  tab.add_touch_screen()
  tab.resize(390, 844)
  store_settings(tab, first_settings())
  tab.visit("/")
  for button in ["Hop to Thistle Swarm", "I see it", "Tonight"] { tab.click(button) }
  tab.scroll_by(css(".intro"), 0.0, 400.0)
  tab
}

fn time_shown(tab: BrowserTab) -> Text { text_of(tab, "[role=timer]") }

// Puts a finger this far along the target, and slides it by so many pixels, or to the window's
// side. Returns whether the target moved up or down.
fn swipe(tab: BrowserTab, target: Str, along: F64, right: F64, down: F64) -> Bool {
  box = tab.bounding_box(target)
  (x, y) = (along * box.width, box.height / 2.0)
  tab.finger_down(target, x, y)
  tab.finger_move(target, (box.x + x + right).clamp(1.0, 389.0) - box.x, y + down)
  tab.finger_up()
  tab.bounding_box(target).y != box.y
}

test "a swipe that begins on the slider only scrolls the page" {
  set_time_limit(120s)
  tab = on_a_phone()
  expect swipe(tab, slider, 0.6, 0.0, each(-250.0, 250.0))
  expect time_shown(tab) == "Now 8:00 PM" and tab.value(slider) == "134"
  tab.click("Guide")
  expect eyebrow(tab) == "Thistle Swarm · Hop 1 of 4"
}

test "so does one that wobbles along the track first, and the slider goes on keeping time" {
  set_time_limit(120s)
  tab = on_a_phone()
  top = tab.bounding_box(slider).y
  tab.finger_down(slider, 150.0, 12.0)
  tab.finger_move(slider, 160.0, 12.0)
  tab.finger_move(slider, 165.0, -200.0)
  if each(true, false) { tab.finger_up() } else { tab.cancel_touch() }
  wait(2m + 10s)
  expect tab.bounding_box(slider).y < top
  expect time_shown(tab) == "Now 8:02 PM" and tab.value(slider) == "136"
}

// The knob's own width puts the clock a little off from this share of the night.
fn expect_a_rehearsal_at(tab: BrowserTab, along: F64) {
  minutes = tab.value(slider).to_float() else panic("a slider has a number")
  expect time_shown(tab).starts_with("Rehearsal") and minutes.is_near(761.0 * along, 25.0)
  expect time_shown(tab).ends_with(tab.attribute(slider, "aria-valuetext") else "no time")
}

type Way = tap | nudge | drag | mouse | key

test "a tap, a drag, the mouse and the keys all move the clock, even just after a swipe" {
  set_time_limit(5m)
  tab = on_a_phone()
  if each(false, true) { expect swipe(tab, slider, 0.6, 0.0, -100.0) }
  box = tab.bounding_box(slider)
  y = box.height / 2.0
  way: Way = each(:tap, :nudge, :drag, :mouse, :key)
  match way {
    :tap => tab.tap(slider)
    :nudge => _ = swipe(tab, slider, 0.5, 4.0, 3.0)
    :drag => {
      tab.finger_down(slider, 0.18 * box.width, y)
      tab.finger_move(slider, 0.7 * box.width, y + 10.0)
      expect_a_rehearsal_at(tab, 0.7)
      tab.finger_move(slider, 0.5 * box.width, y + 120.0)
      tab.finger_up()
    }
    :mouse => {
      tab.point_at(slider, 0.7 * box.width, y)
      tab.pointer_down()
      expect_a_rehearsal_at(tab, 0.7)
      tab.point_at(slider, 0.5 * box.width, y)
      tab.pointer_up()
    }
    :key => tab.press_in(slider, "right")
  }

  if way == :key {
    expect time_shown(tab) == "Rehearsal 8:01 PM"
  } else {
    expect_a_rehearsal_at(tab, 0.5)
  }
}

// Brings the target to the middle of the window, as far as the page allows.
fn center(tab: BrowserTab, target: Str) {
  tab.hover(target)
  box = tab.bounding_box(target)
  tab.scroll_by(target, 0.0, box.y + box.height / 2.0 - 422.0)
}

test "no swipe that scrolls changes anything, wherever it begins and however it slants" {
  set_time_limit(5m)
  tab = on_a_phone()
  if each(false, true) {
    tab.type(slider, "200")
    for button in ["Hop to Thistle Swarm", "I see it", "Tonight"] { tab.click(button) }
  }

  tab.click("Mark clouds")
  others: List<Text> = [
    css(".sky-map"),
    css(".time span"),
    "Mark clouds",
    css(".plan li:first-child button"),
  ]
  var rng = random.new(1), scrolls = 0
  for round in 0..24 {
    target = if round % 2 == 0 { slider } else { others[round / 2 % others.size] }
    center(tab, target)
    before = (tab.screen(), tab.value(slider))
    down = (30.0 + 170.0 * rng.float()) * (if rng.below(2) == 0 { 1.0 } else { -1.0 })
    right = down * (1.9 * rng.float() - 0.95)
    if not swipe(tab, target, 0.05 + 0.9 * rng.float(), right, down) { continue }
    scrolls += 1
    expect (tab.screen(), tab.value(slider)) == before
  }

  expect scrolls >= 20
}
