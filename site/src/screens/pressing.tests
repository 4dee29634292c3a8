// Pressing a small pattern in the Guide, to go on from that view.
import test_tabs { BrowserTab, css, wait }
import /site/src/january { clock_at, hop_by_finder, open_before_finders, toggle_finder }
import /site/src/opening { open_page, settings_with }
import /site/src/reading { corners_of, enter, expect_the_time_on_one_line, text_of }
import /site/src/samples { finder_catalog, forty_five_north }

with test_tabs, Clock = clock_at("20:00")

fn pattern(place: Int) -> Text { css(".patterns li:nth-child({place}) button") }

fn button_names(tab: BrowserTab) -> List<Text> {
  List.filled_by(tab.count(css(".patterns button")), i => tab.name_of(pattern(i + 1)))
}

fn heading(tab: BrowserTab) -> List<Text> { tab.texts(css(".directions :is(.eyebrow, h2)")) }

// All of the words, and the lines that give each drawing its shape.
fn all_that_shows(tab: BrowserTab) -> (Text, List<List<(F64, F64)>>) {
  drawings = [".from .outline", ".to .outline", ".patterns [aria-current] .outline"]
  (text_of(tab, ".guide"), drawings.map(drawing => corners_of(tab, drawing)))
}

test "each pattern but the target's is a button, and pressing one again changes nothing" {
  tab = hop_by_finder(0)
  expect button_names(tab) == ["I have view 1, Lead", "I have view 2, kite", "I have view 3, pair"]
  expect text_of(tab, ".pattern-buttons p")
    == "Press the pattern that you have now, to go on from it."

  tab.click("I have view 2, kite")
  expect heading(tab)
    == ["Goal · Hop 2 of 3", "Keep the telescope still, and look through the eyepiece."]
  before = all_that_shows(tab)
  tab.click("I have view 2, kite")
  expect all_that_shows(tab) == before and tab.is_focused("I have view 2, kite")

  tab.click("Tonight")
  expect tab.count(css(".patterns li")) == 4 and button_names(tab).is_empty()
}

test "the last button, by keyboard, leads to the last hop and doesn't find the target" {
  tab = hop_by_finder(0)
  tab.press_in("I have view 3, pair", each("enter", "space"))
  expect heading(tab)
    == ["Goal · Hop 3 of 3", "In the eyepiece, move toward 10 o'clock, three quarters of a field."]
  expect tab.is_visible("Found it") and tab.is_focused(css(".directions"))

  tab.click("Mirror")
  expect heading(tab)[1] == "In the eyepiece, move toward 2 o'clock, three quarters of a field."
  tab.click("I have view 3, pair")
  tab.click("Setup")
  expect tab.texts(css("output"))
    == ["Eyepiece: Not mirrored, upright", "Finder: Not mirrored, upside down"]
  tab.click("Tonight")
  expect text_of(tab, ".intro h2") == "1 target, before it sets"
}

test "after a press, Tab goes to her answers, and then on through the patterns" {
  tab = hop_by_finder(0)
  tab.press_in("I have view 1, Lead", "enter")
  for button in [
    "I see it", "I'm lost", "Clouds", "Previous step", "Skip target", "Mirror", "Turn left",
    "Turn right",
  ] + button_names(tab) {
    tab.press("tab")
    expect tab.is_focused(button)
  }
}

test "pressing the first from the last hop goes back across the change, and keeps the chain" {
  tab = hop_by_finder(3)
  tab.click("I have view 1, Lead")
  expect heading(tab)
    == ["Goal · Hop 1 of 3", "In the finder, move toward 9 o'clock, three quarters of a field."]
  expect tab.count(css(".patterns li")) == 4
}

test "a press ends her backing up" {
  tab = hop_by_finder(2)
  tab.click("I'm lost")
  expect heading(tab)[0] == "Goal · Backing up" and tab.count(css(".patterns li")) == 6
  tab.click(pattern(2))
  expect heading(tab)
    == ["Goal · Hop 2 of 5", "In the finder, move toward 7 o'clock, a third of a field."]
  expect text_of(tab, ".news") == ""
}

test "a press shows just what I see it would have, ahead of her or behind" {
  tab = hop_by_finder(2)
  for button in ["I'm lost", "Previous step"] { tab.click(button) }
  by_steps = List.filled_by(5, _ => {
    tab.click("I see it")
    all_that_shows(tab)
  })

  for place in [1, 5, 2, 4, 3, 1, 3] {
    tab.click(pattern(place))
    expect all_that_shows(tab) == by_steps[place - 1]
  }
}

// Sinker's chain has three views, and it sets at 8:54 PM.
test "a view that there's no time to go on from can't be pressed, and she's told why"
    with Clock = clock_at("20:50") {
  tab = hop_by_finder(2, "Sinker")
  for is_too_late in [false, true] {
    wait(1m + 5s)
    expect [1, 2].map(place => tab.is_disabled(pattern(place))) == [is_too_late, false]
    expect text_of(tab, ".pattern-buttons p")
        .ends_with("There's no time to go back to the first before Sinker sets.")
      == is_too_late
  }
}

test "a press leaves a rehearsal's clock alone, and the stay that a find moves it on by"
    with Clock = clock_at("12:00") {
  set_time_limit(120s)
  tab = open_before_finders(catalog: finder_catalog(without: ["Step"]))
  tab.resize(360, 740)
  toggle_finder(tab)
  tab.click("Setup")
  enter(tab, "Minutes for each target", "5")
  for button in ["Tonight", "Start with Goal"] { tab.click(button) }
  expect tab.count(css(".patterns li")) == 6
  expect_the_time_on_one_line(tab)
  for (button, time) in [(pattern(5), "5:46 PM"), ("Found it", "5:52 PM")] {
    tab.click(button)
    expect text_of(tab, "[role=timer]") == "Rehearsal {time}"
    expect_the_time_on_one_line(tab)
  }
}

test "after a press far down a long chain, the directions are in sight" {
  set_time_limit(120s)
  (width, height) = each((360, 740), (740, 360), (1280, 600))
  tab = open_page(
    settings_with(
      place: forty_five_north,
      field: 0.5,
      limit: 12.0,
      mount: "equatorial",
      is_mirrored: true,
      turn: 0,
    )
  )
  tab.resize(width, height)
  tab.click("Hop to Fern Cluster")
  expect tab.count(css(".patterns li")) == 14
  tab.scroll_by(css(".stage"), 0.0, 2000.0)
  expect tab.bounding_box(css(".directions h2")).y < 0.0

  tab.click(pattern(10))
  expect heading(tab)[0] == "Fern Cluster · Hop 10 of 13"
  answers = tab.bounding_box(css(".answers"))
  for box in tab.bounding_boxes(css(".directions > *")) {
    expect box.y >= 0.0 and box.y + box.height <= F64(height) and not box.overlaps(answers)
  }
}

test "on a short phone, her answers stay on top of the drawings" {
  set_time_limit(120s)
  tab = hop_by_finder(2)
  tab.resize(360, 640)
  tab.click("I'm lost")
  expect tab.bounding_box(css(".answers")).overlaps(tab.bounding_box(css(".to .eyepiece")))

  // "I see it" is here. Pointing at it by name would scroll it clear.
  tab.point_at(css(".page"), 180.0, 585.0)
  tab.pointer_down()
  tab.pointer_up()
  expect heading(tab)[0] == "Goal · Hop 2 of 5"
}
