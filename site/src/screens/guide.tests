import test_tabs { BrowserTab, css }
import /site/src/reading {
  arrow_tip, center_of, corners_of, hour_of, numbers_in, open_with, text_of,
}

with test_tabs

fn start_hopping(settings: Str = "\{}") -> BrowserTab {
  tab = open_with(settings)
  tab.click("Start with Thistle Swarm")
  tab
}

fn eyebrow(tab: BrowserTab) -> Text { text_of(tab, ".directions .eyebrow") }

// Every hour in the directions has to be where the drawings have it.
fn expect_words_to_match_drawings(tab: BrowserTab) {
  expect numbers_in(text_of(tab, ".directions h2")) == [hour_of(arrow_tip(tab))]
  expect text_of(tab, ".hour.lit") == "{hour_of(arrow_tip(tab))}"

  details = tab.texts(css(".detail"))
  shared = [center_of(tab, ".from .shared"), center_of(tab, ".to .shared")]
  expect shared.all(((x, y)) => x.hypot(y) < 1000.0)
  expect numbers_in(details[0]) == shared.filter(((x, y)) => x.hypot(y) > 30.0).map(hour_of)

  corners = corners_of(tab, ".to .outline").filter(((x, y)) => x.hypot(y) > 1.0)
  expect Set.of(numbers_in(details[1])) == Set.of(corners.map(hour_of))

  // The shared star slides the opposite way to the arrow.
  slide = (shared[0].0 - shared[1].0, shared[0].1 - shared[1].1)
  (x, y) = arrow_tip(tab)
  expect (slide.0 * x + slide.1 * y) / slide.0.hypot(slide.1) / x.hypot(y) > 0.98
}

test "she's led to a target, and the words match the drawings however they're mirrored or turned" {
  orientation =
    each(`{"turn":0}`, `{"turn":180}`, `{"turn":45,"is_mirrored":true}`, `{"mount":"equatorial"}`)
  tab = start_hopping("\{\"orientation\":{orientation}}")
  expect eyebrow(tab) == "Thistle Swarm · First view"
  for hop in 1..=4 {
    tab.click("I see it")
    expect eyebrow(tab) == "Thistle Swarm · Hop {hop} of 4"
    expect_words_to_match_drawings(tab)
  }

  tab.click("Found it")
  expect tab.is_visible("You found Thistle Swarm.")
}

test "when she's lost, she's backed up to the pattern that she had, and sent another way" {
  tab = start_hopping()
  tab.click("I see it")
  tab.click("I see it")
  (had, missed) = (corners_of(tab, ".from .outline"), corners_of(tab, ".to .outline"))
  way_out = hour_of(arrow_tip(tab))

  tab.click("I'm lost")
  expect text_of(tab, ".directions h2")
    .starts_with("Back up toward {(way_out + 5) % 12 + 1} o'clock")
  expect text_of(tab, ".hour.lit") == "{(way_out + 5) % 12 + 1}"
  expect corners_of(tab, ".to .outline") == had

  tab.click("I see it")
  expect corners_of(tab, ".from .outline") == had and corners_of(tab, ".to .outline") != missed
  expect_words_to_match_drawings(tab)
}

test "a cloud on the way finds another chain, and one on the target finds another target" {
  tab = start_hopping()
  tab.click("I see it")
  tab.click("I see it")
  tab.click("Clouds")
  expect text_of(tab, ".news").starts_with("Cloud noted.")
  expect eyebrow(tab).starts_with("Thistle Swarm")
  while not tab.is_visible("Found it") { tab.click("I see it") }
  tab.click("Clouds")
  expect text_of(tab, ".news").starts_with("A cloud covers Thistle Swarm. On to ")
  expect eyebrow(tab).ends_with("First view") and not eyebrow(tab).starts_with("Thistle Swarm")
}

test "a step taken by mistake can be taken back" {
  tab = start_hopping()
  expect tab.is_disabled("Previous step")
  first = text_of(tab, ".directions")
  tab.click("I see it")
  tab.click("Previous step")
  expect text_of(tab, ".directions") == first
}

test "mirroring and turning move the drawings, the map and the words together" {
  tab = start_hopping()
  tab.click("I see it")
  before = center_of(tab, ".to .shared")
  expect text_of(tab, ".alignment output") == "Not mirrored, upside down"

  tab.click("Mirror")
  expect center_of(tab, ".to .shared") == (-before.0, before.1)
  expect_words_to_match_drawings(tab)

  for _ in 0..6 { tab.click("Turn right") }
  expect text_of(tab, ".alignment output") == "Mirrored, turned 90° left"
  expect center_of(tab, ".to .shared") == (-before.1, -before.0)
  expect_words_to_match_drawings(tab)

  pattern = corners_of(tab, ".to .outline")
  expect corners_of(tab, ".patterns [aria-current] .outline") == pattern
  expect corners_of(tab, ".chain-map .outline:nth-of-type(2)") == pattern

  tab.click("Turn left")
  tab.reload()
  tab.click("Start with Thistle Swarm")
  expect text_of(tab, ".alignment output") == "Mirrored, turned 105° left"
}

test "the first star is pinned on the sky where the words send her" {
  tab = start_hopping()
  (x, y) = center_of(tab, ".sky-map .pin circle")
  altitude = 90.0 - 2.0 * (x.hypot(y) / 1000.0).atan().to_degrees()
  points: List<Text> = [
    "north", "northeast", "east", "southeast", "south", "southwest", "west", "northwest",
  ]
  point = points[((-x).atan2(-y).to_degrees() / 45.0).round().to_int_clamped().floor_mod(8)]
  expect text_of(tab, ".directions h2")
    == "Face {point}, and look {altitude.to_fixed(0)} degrees up."
  expect tab.has_text(css(".directions"), "Aim the telescope at {text_of(tab, ".pin text")},")
}
