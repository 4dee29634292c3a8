// Hunts that go by the finder, as the page shows them. Their sky is the samples' `finder_catalog`.
import test_tabs { BrowserTab, css, wait }
import /site/src/january { clock_at, hop_by_finder, open_before_finders, toggle_finder }
import /site/src/reading {
  arrow_tip, center_of, corners_of, enter, finish_hunt, hour_of, number, numbers_in, text_of,
}
import /site/src/samples { finder_catalog }

with test_tabs, Clock = clock_at("20:00")

fn row(tab: BrowserTab) -> Text { text_of(tab, ".plan li") }

fn headline(tab: BrowserTab) -> Text { text_of(tab, ".directions h2") }

fn labels(tab: BrowserTab) -> List<Text> { tab.texts(css(".stage .instrument")) }

fn stars_in(tab: BrowserTab, figure: Str) -> Int { tab.count(css("{figure} .star:not(.corner)")) }

fn change_setting(tab: BrowserTab, field: Str, text: Str) {
  tab.click("Setup")
  enter(tab, field, text)
  tab.click("Tonight")
}

// Goes on to the change. From Side, the eyepiece has only Upper beside it, straight to the south.
fn expect_to_change_at_side(tab: BrowserTab) {
  while labels(tab) != ["Finder", "Eyepiece"] { tab.click("I see it") }
  expect corners_of(tab, ".to .outline") == [(0.0, 0.0), (0.0, 800.0)]
}

test "old settings open with the finder off, and with it she's led to Goal by four views" {
  tab = open_before_finders()
  expect row(tab).starts_with("No chain Goal")
  toggle_finder(tab)
  expect row(tab).starts_with("8:00 PM Goal") and tab.count(css(".patterns li")) == 4
  tab.click("Start with Goal")
  expect labels(tab) == ["Finder"] and text_of(tab, ".pin text") == "Lead"

  // Link is 2.4 degrees west of Lead, and the finder's radius is 3.
  tab.click("I see it")
  expect headline(tab) == "In the finder, move toward 9 o'clock, three quarters of a field."
  expect labels(tab) == ["Finder", "Finder"] and hour_of(arrow_tip(tab)) == 9
  expect center_of(tab, ".from .shared") == (-800.0, 0.0)
    and center_of(tab, ".to .shared") == (800.0, 0.0)

  tab.click("I see it")
  expect headline(tab) == "Keep the telescope still, and look through the eyepiece."
  expect labels(tab) == ["Finder", "Eyepiece"] and tab.count(css(".pointer, .hour.lit")) == 0
  expect center_of(tab, ".from .shared") == (0.0, 0.0)
    and center_of(tab, ".to .shared") == (0.0, 0.0)
  expect number(tab, ".from .outlined", "r").is_near(1000.0 / 6.0, 0.01)
    and tab.count(css(".neighbor")) == 1
  expect stars_in(tab, ".from") == 4 and stars_in(tab, ".to") == 2
  expect corners_of(tab, ".to .outline") == [(0.0, 0.0), (-700.0, -400.0)]

  tab.click("I see it")
  expect headline(tab) == "In the eyepiece, move toward 10 o'clock, three quarters of a field."
  expect labels(tab) == ["Eyepiece", "Eyepiece"]
    and center_of(tab, ".from .shared") == (-700.0, -400.0)
  tab.click("Found it")
  expect tab.is_visible("You found Goal.") and text_of(tab, ".prize .instrument") == "Eyepiece"
}

test "each instrument has its own limit" {
  tab = open_before_finders()
  toggle_finder(tab)
  for (finder, eyepiece, status) in [
    ("6.5", "11", "No chain"), ("8", "9", "No chain"), ("11", "9", "No chain"),
    ("8", "11", "8:00 PM"),
  ] {
    change_setting(tab, "Finder's faintest star", finder)
    change_setting(tab, "Faintest star", eyepiece)
    expect text_of(tab, ".plan .when") == status
  }
}

test "without Step, the change is at Side, and takes its minute in the plan" {
  tab = open_before_finders(catalog: finder_catalog(without: ["Step"]))
  toggle_finder(tab)
  change_setting(tab, "Minutes for each target", "5")
  expect row(tab).starts_with("8:00 PM 6 minutes Goal")
  tab.click("Start with Goal")
  expect_to_change_at_side(tab)
}

fn mirror(tab: BrowserTab) {
  if each(true, false) { tab.click("Mirror") } else { tab.press("m") }
}

fn reload_and_see(tab: BrowserTab, views: Int) {
  tab.reload()
  tab.click("Start with Goal")
  for _ in 0..views { tab.click("I see it") }
}

test "Mirror during the first hop is the finder's, and outlasts a reload" {
  tab = hop_by_finder(1)
  mirror(tab)
  expect headline(tab).contains("toward 3 o'clock") and hour_of(arrow_tip(tab)) == 3
  reload_and_see(tab, 1)
  expect headline(tab).contains("toward 3 o'clock")
  for _ in 0..2 { tab.click("I see it") }
  expect headline(tab).contains("toward 10 o'clock")
}

test "Mirror at the change is the eyepiece's, and outlasts a reload" {
  tab = hop_by_finder(2)
  in_finder = corners_of(tab, ".from .outline")
  mirror(tab)
  for _ in 0..2 {
    expect corners_of(tab, ".to .outline") == [(0.0, 0.0), (700.0, -400.0)]
    expect text_of(tab, ".detail").ends_with("The other is at 2 o'clock.")
    expect corners_of(tab, ".from .outline") == in_finder
    reload_and_see(tab, 2)
  }
}

test "the keys turn the instrument of the view that she's looking for" {
  tab = hop_by_finder(1)
  tab.press("]")
  tab.click("I see it")
  tab.press("[")
  tab.click("Setup")
  expect tab.texts(css("output"))
    == ["Eyepiece: Mirrored, turned 15° left", "Finder: Not mirrored, turned 165° left"]
}

test "lost at the change, she keeps still and looks through the finder" {
  tab = hop_by_finder(2)
  at_gate = corners_of(tab, ".from .outline")
  tab.click("I'm lost")
  expect headline(tab) == "Keep the telescope still, and look through the finder."
  expect labels(tab) == ["Finder"] and corners_of(tab, ".to .outline") == at_gate
  expect tab.count(css(".pointer, .hour.lit")) == 0
  expect_to_change_at_side(tab)
}

test "lost at Goal she stays in the eyepiece, and lost again she backs up to the finder" {
  tab = hop_by_finder(2)
  (in_finder, in_eyepiece) = (corners_of(tab, ".from .outline"), corners_of(tab, ".to .outline"))
  for button in ["I see it", "I'm lost"] { tab.click(button) }
  expect labels(tab) == ["Eyepiece"] and corners_of(tab, ".to .outline") == in_eyepiece
  tab.click("I see it")
  expect center_of(tab, ".from .neighbor") == (-700.0, -400.0)

  tab.click("I'm lost")
  expect headline(tab) == "Look through the finder, and back up toward 2 o'clock, just a nudge."
  expect labels(tab) == ["Finder"] and corners_of(tab, ".to .outline") == in_finder
  expect text_of(tab, ".hour.lit") == "2"
  expect_to_change_at_side(tab)
}

test "a cloud is as wide as the view that she's looking for, and hides its stars from both" {
  tab = hop_by_finder(1)
  at_lead = corners_of(tab, ".from .outline")
  for button in ["I see it", "Clouds"] { tab.click(button) }
  expect headline(tab).starts_with("Look through the finder, and back up toward 3 o'clock")
  expect corners_of(tab, ".to .outline") == at_lead
  expect_to_change_at_side(tab)

  for button in ["Tonight", "The sky has cleared", "Hop to Goal", "I see it", "Clouds"] {
    tab.click(button)
  }

  expect text_of(tab, ".resting h2") == "A cloud covers Goal."
}

test "a target that's about to set is reached by the eyepiece alone"
    with Clock = clock_at("20:50") {
  tab = open_before_finders("Sinker")
  toggle_finder(tab)
  expect tab.count(css(".patterns li")) == 3
  wait(1m + 10s)
  expect row(tab).starts_with("8:51 PM 3 minutes Sinker")
  tab.click("Hop to Sinker")
  tab.click("I see it")
  expect labels(tab) == ["Eyepiece", "Eyepiece"] and tab.count(css(".patterns li")) == 2

  wait(1m)
  tab.reload()
  tab.click("Hop to Sinker")
  expect tab.is_visible("Sinker will set before you can reach it.")
}

test "lost at the only first star in the finder, she isn't sent to it in the eyepiece" {
  tab = hop_by_finder(0, "Sinker")
  tab.click("I'm lost")
  expect text_of(tab, ".resting h2") == "There's no other way to Sinker just now."
}

test "turning the finder off during the first hop ends the hunt" {
  tab = hop_by_finder(1)
  toggle_finder(tab)
  tab.click("Guide")
  expect text_of(tab, ".resting h2") == "No chain of stars leads to Goal just now."
}

test "turning it off during the last hop leaves that hop as it was" {
  tab = hop_by_finder(3)
  details = text_of(tab, ".detail")
  toggle_finder(tab)
  tab.click("Guide")
  expect headline(tab) == "Move toward 10 o'clock, three quarters of a field."
  expect text_of(tab, ".detail") == details
    and labels(tab).is_empty()
    and text_of(tab, ".news") == ""
  finish_hunt(tab)
  expect tab.is_visible("You found Goal.")
}

test "each small pattern is drawn as its own instrument shows it, and the change is marked" {
  tab = hop_by_finder(2)
  drawn = [corners_of(tab, ".from .outline"), corners_of(tab, ".to .outline")]
  for screen in ["Guide", "Tonight"] {
    tab.click(screen)
    expect tab.texts(css(".patterns b")) == ["Finder", "Finder", "Change to eyepiece", "Eyepiece"]
    expect [2, 3].map(n => corners_of(tab, ".patterns li:nth-child({n}) .outline")) == drawn
  }
}

// Lead is 4.8 degrees east of Gate, which is on the right in both instruments until one is turned.
test "the map has fields at their true sizes, and goes by the view that she's looking for" {
  tab = hop_by_finder(1)
  tab.click("Mirror")
  for (label, radii, lead) in [
    ("Finder", [1000.0, 1000.0, 167.0, 167.0], -1600.0),
    ("Eyepiece", [6000.0, 6000.0, 1000.0, 1000.0], 9606.0),
  ] {
    views = [1, 2, 3, 4].map(n => ".chain-map .view:nth-of-type({n})")
    expect text_of(tab, ".overview .instrument") == label
    expect views.map(view => number(tab, view, "r")) == radii
    expect center_of(tab, views[0]).0.is_near(lead, 1.0) and center_of(tab, views[1]) == (0.0, 0.0)

    [left, top, width, _] =
      numbers_in(tab.attribute(css(".chain-map"), "viewBox") else "") else panic("it has a box")
    for i, view in views {
      (x, y) = center_of(tab, view)
      expect F64(left) < x - radii[i] and x + radii[i] < F64(left + width)
      expect F64(top) < y - radii[i] and y + radii[i] < F64(top + width)
    }

    tab.click("I see it")
  }
}

test "at 1280 by 800, the whole map is in the window at every step" {
  set_time_limit(120s)
  tab = hop_by_finder(0)
  tab.resize(1280, 800)
  for button in ["I see it", "I see it", "Clouds", "I see it", "Previous step"] {
    tab.click(button)
    for part in [".overview", ".chain-map"] {
      box = tab.bounding_box(css(part))
      expect box.height > 200.0 and box.y + box.height <= 800.0
    }
  }
}

test "on a phone, the clock's numerals are as tall as small text, and inside their drawing" {
  set_time_limit(120s)
  tab = hop_by_finder(3)
  tab.resize(360, 640)
  drawing = tab.bounding_box(css(".from .eyepiece"))
  for hour in 1..=12 {
    box = tab.bounding_box(css(".from .hour:nth-of-type({hour})"))
    expect box.height >= 14.0
      and drawing.x < box.x
      and box.x + box.width < drawing.x + drawing.width
  }

  expect not tab.overflows_horizontally(css("html"))
}
