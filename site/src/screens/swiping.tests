// A finger on Tonight, where the slider lies across the way to the plan.
import test_tabs { BrowserTab, css, open_blank_tab }
import /site/src/january { clock_at, first_settings }
import /site/src/reading { text_of }

with test_tabs, Clock = clock_at("20:00")

const slider = "Rehearse at"

// She's on her first hop, and has scrolled Tonight so that it can go either way.
fn on_a_phone() -> BrowserTab {
  tab = open_blank_tab()
  tab.add_touch_screen()
  tab.resize(390, 844)
  tab.store(:local, "settings", first_settings)
  tab.visit("/")
  for button in ["Hop to Thistle Swarm", "I see it", "Tonight"] { tab.click(button) }
  tab.scroll_by(css(".intro"), 0.0, 400.0)
  tab
}

fn time_shown(tab: BrowserTab) -> Text { text_of(tab, "[role=timer]") }

// Puts a finger this far along the target, and slides it by so many pixels. Returns whether the
// page scrolled.
fn swipe(tab: BrowserTab, target: Str, along: F64, right: F64, down: F64) -> Bool {
  box = tab.bounding_box(target)
  (x, y) = (along * box.width, box.height / 2.0)
  tab.finger_down(target, x, y)
  tab.finger_move(target, x + right, y + down)
  tab.finger_up()
  tab.bounding_box(target).y != box.y
}

test "a swipe that begins on the slider only scrolls the page" {
  set_time_limit(120s)
  tab = on_a_phone()
  expect swipe(tab, slider, 0.6, 0.0, each(-250.0, 250.0))
  expect time_shown(tab) == "Now 8:00 PM" and tab.value(slider) == "134"
  tab.click("Guide")
  expect text_of(tab, ".directions .eyebrow") == "Thistle Swarm · Hop 1 of 4"
}
