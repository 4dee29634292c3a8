import test_tabs { BrowserTab, css }
import /site/src/january { clock_at }
import /site/src/opening { open_page, settings_with, where_it_is_midnight }
import /site/src/reading {
  arrow_tip, center_of, corners_of, eyebrow, hour_of, number, numbers_in, text_of,
}
import /site/src/sky/earth { Place }

with test_tabs

fn start_hopping(settings: Str = settings_with()) -> BrowserTab {
  tab = open_page(settings)
  tab.click("Start with Thistle Swarm")
  tab
}

// Every hour in the directions has to be where the drawings have it.
fn expect_words_to_match_drawings(tab: BrowserTab) {
  expect numbers_in(text_of(tab, ".directions h2")) == [hour_of(arrow_tip(tab))]
  expect text_of(tab, ".hour.lit") == "{hour_of(arrow_tip(tab))}"

  details = tab.texts(css(".detail"))
  shared = [center_of(tab, ".from .shared"), center_of(tab, ".to .shared")]
  expect shared.all(((x, y)) => x.hypot(y) < 1000.0)
  expect numbers_in(details[0]) == shared.filter(((x, y)) => x.hypot(y) > 30.0).map(hour_of)

  corners = corners_of(tab, ".to .outline").filter(((x, y)) => x.hypot(y) > 1.0)
  expect Set.of(numbers_in(details[1])) == Set.of(corners.map(hour_of))

  // The shared star slides the opposite way to the arrow.
  slide = (shared[0].0 - shared[1].0, shared[0].1 - shared[1].1)
  (x, y) = arrow_tip(tab)
  expect (slide.0 * x + slide.1 * y) / slide.0.hypot(slide.1) / x.hypot(y) > 0.98
}

test "she's led to a target, and the words match the drawings however they're mirrored or turned" {
  tab = start_hopping(
    each(
      settings_with(turn: 0),
      settings_with(turn: 180),
      settings_with(is_mirrored: true, turn: 45),
      settings_with(mount: "equatorial"),
    )
  )
  expect eyebrow(tab) == "Thistle Swarm · First view"
  for hop in 1..=4 {
    tab.click("I see it")
    expect eyebrow(tab) == "Thistle Swarm · Hop {hop} of 4"
    expect_words_to_match_drawings(tab)
  }

  last_pattern = corners_of(tab, ".to .outline")
  tab.click("Found it")
  expect tab.is_visible("You found Thistle Swarm.")
  expect corners_of(tab, ".prize .outline") == last_pattern
}

test "when she's lost, she's backed up to the pattern that she had, and sent another way" {
  tab = start_hopping()
  tab.click("I see it")
  tab.click("I see it")
  (had, missed) = (corners_of(tab, ".from .outline"), corners_of(tab, ".to .outline"))
  way_out = hour_of(arrow_tip(tab))

  tab.click("I'm lost")
  expect text_of(tab, ".directions h2")
    .starts_with("Back up toward {(way_out + 5) % 12 + 1} o'clock")
  expect text_of(tab, ".hour.lit") == "{(way_out + 5) % 12 + 1}"
  tail = (number(tab, ".pointer line", "x1"), number(tab, ".pointer line", "y1"))
  expect hour_of(tail) == way_out and tail.0.hypot(tail.1) > 900.0
  expect corners_of(tab, ".to .outline") == had

  tab.click("I see it")
  expect corners_of(tab, ".from .outline") == had and corners_of(tab, ".to .outline") != missed
  expect_words_to_match_drawings(tab)
}

test "a cloud on the way finds another chain, and one on the target finds another target" {
  tab = start_hopping()
  tab.click("I see it")
  tab.click("I see it")
  tab.click("Clouds")
  expect text_of(tab, ".news").starts_with("Cloud noted.")
  expect eyebrow(tab).starts_with("Thistle Swarm")
  while not tab.is_visible("Found it") { tab.click("I see it") }
  tab.click("Clouds")
  expect text_of(tab, ".news").starts_with("A cloud covers Thistle Swarm. On to ")
  expect eyebrow(tab).ends_with("First view") and not eyebrow(tab).starts_with("Thistle Swarm")
}

test "a step taken by mistake can be taken back" {
  tab = start_hopping()
  expect tab.is_disabled("Previous step")
  first = text_of(tab, ".directions")
  tab.click("I see it")
  tab.click("Previous step")
  expect text_of(tab, ".directions") == first
}

test "mirroring and turning move the drawings, the map and the words together" {
  tab = start_hopping()
  tab.click("I see it")
  before = center_of(tab, ".to .shared")
  expect text_of(tab, ".alignment output") == "Not mirrored, upside down"

  tab.click("Mirror")
  expect center_of(tab, ".to .shared") == (-before.0, before.1)
  expect_words_to_match_drawings(tab)

  for _ in 0..6 { tab.click("Turn right") }
  expect text_of(tab, ".alignment output") == "Mirrored, turned 90° left"
  expect center_of(tab, ".to .shared") == (-before.1, -before.0)
  expect_words_to_match_drawings(tab)

  pattern = corners_of(tab, ".to .outline")
  expect corners_of(tab, ".patterns [aria-current] .outline") == pattern
  expect corners_of(tab, ".chain-map .outline:nth-of-type(2)") == pattern

  tab.click("Turn left")
  tab.reload()
  tab.click("Start with Thistle Swarm")
  expect text_of(tab, ".alignment output") == "Mirrored, turned 105° left"
}

test "the first star is pinned on the sky where the words send her" {
  tab = start_hopping()
  (x, y) = center_of(tab, ".sky-map .pin circle")
  altitude = 90.0 - 2.0 * (x.hypot(y) / 1000.0).atan().to_degrees()
  points: List<Text> = [
    "north", "northeast", "east", "southeast", "south", "southwest", "west", "northwest",
  ]
  point = points[((-x).atan2(-y).to_degrees() / 45.0).round().to_int_clamped().floor_mod(8)]
  expect text_of(tab, ".directions h2")
    == "Face {point}, and look {altitude.to_fixed(0)} degrees up."
  expect tab.has_text(css(".directions"), "Aim the telescope at {text_of(tab, ".pin text")},")
}

// Her field's radius is 1.25 degrees, so a degree is 800 in a drawing. East is on the left.
test "each star of a pasted catalog is drawn where its coordinates put it" {
  stars = """
    name, ra, dec, mag, type
    Herald, 10, 0, 1
    Stone, 10.053333, 0.2, 9
    Rim, 9.933333, -0.6, 9
    Too faint, 10, 0.5, 9.6
    Goal, 10.1, 0, 10, cluster
    """

  tab = open_page(settings_with(place: where_it_is_midnight(0.0), mount: "equatorial", turn: 0))
  tab.click("Targets")
  tab.click("Paste a catalog")
  tab.paste("Catalog", stars)
  tab.type("Unit of right ascension", "hours")
  tab.click("Use this catalog")
  tab.click("Guide")
  tab.click("Start with Goal")
  expect text_of(tab, ".directions h2") == "Face west, and look 81 degrees up."
  tab.click("I see it")

  field = ".from .star:not(.corner)"
  expect tab.count(css(field)) == 3
  for (x, y) in [(0, 0), (-640, -160), (800, 480)] {
    expect tab.count(css("{field}[cx='{x}'][cy='{y}']")) == 1
  }

  expect center_of(tab, ".from .neighbor") == (-1200.0, 0.0)
  expect center_of(tab, ".to .neighbor") == (1200.0, 0.0)
  expect center_of(tab, ".to .shared") == (560.0, -160.0)
  expect tab.texts(css(".to .cardinal text[x='0'][y='-900']")) == ["N"]
  expect tab.texts(css(".to .cardinal text[x='900'][y='0']")) == ["W"]
  expect text_of(tab, ".directions h2") == "Move toward 9 o'clock, two thirds of a field."
}

test "the directions hold in the southern sky" with Clock = clock_at("21:00") {
  stars = "name,ra,dec,mag,type\nAnchor,100,-60,2\nStep,104,-61,7\nGoal,108,-62,9,galaxy"
  south = Place { latitude: -35.0, longitude: 0.0 }
  tab = open_page(settings_with(place: south, field: 10.0), stars, ["Goal"])
  tab.click("Start with Goal")
  expect text_of(tab, ".directions h2") == "Face southeast, and look 56 degrees up."
  tab.click("I see it")
  expect eyebrow(tab) == "Goal · Hop 1 of 1"
  expect text_of(tab, ".directions h2") == "Move toward 12 o'clock, half a field."
}

test "skipping a target goes on to the next" {
  tab = start_hopping()
  tab.click("Skip target")
  expect text_of(tab, ".news") == "Thistle Swarm is put off for 30 minutes. On to Anchor Cluster."
}

test "the first screen's preview is mirrored and turned as the guide is" {
  tab = start_hopping(settings_with(is_mirrored: true, turn: 45))
  pattern = corners_of(tab, ".to .outline")
  tab.click("Tonight")
  expect corners_of(tab, ".patterns [aria-current] .outline") == pattern
}
