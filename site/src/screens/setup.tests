import test_tabs { BrowserTab, css, open_blank_tab, open_tab }
import /site/src/reading { enter, number, text_of }

with test_tabs

fn open_setup() -> BrowserTab {
  tab = open_tab("/")
  tab.click("Setup")
  tab
}

test "her place starts as a guess from the time zone" {
  tab = open_blank_tab()
  tab.set_time_zone("Asia/Tokyo")
  tab.visit("/")
  tab.click("Setup")
  expect tab.value("Longitude").to_float() == 135.0
  expect tab.is_visible("This place is only a guess, from your time zone.")
  enter(tab, "Latitude", "35.7")
  expect not tab.is_visible("This place is only a guess, from your time zone.")
}

test "settings are kept, and one that's out of range is refused" {
  set_time_limit(120s)
  tab = open_setup()
  cases = [
    ("Latitude", "-33.9", "91"),
    ("Longitude", "151.2", "east"),
    ("Field of view, in degrees", "1.5", "0"),
    ("Faintest star", "8.5", "14"),
    ("Faintest first star", "2.5", "7"),
    ("Minutes for each target", "45", "0"),
    ("Horizon to the west", "35", "-5"),
  ]

  for (field, good, bad) in cases {
    enter(tab, field, good)
    enter(tab, field, bad)
  }

  tab.reload()
  tab.click("Setup")
  for (field, good, _) in cases { expect tab.value(field) == good }
}

test "the finder is off at first, and its settings are its own, and are kept while it's off" {
  set_time_limit(120s)
  tab = open_setup()
  (field, limit) = ("Finder's field, in degrees", "Finder's faintest star")
  expect not tab.is_checked("I have a finder") and not tab.is_visible(field)
  tab.click("I have a finder")
  expect (tab.value(field).to_float(), tab.value(limit).to_float()) == (some(6.0), some(8.0))
  expect text_of(tab, ".finder output") == "Finder: Not mirrored, upside down"

  for text in ["4.5", "0.2", "11"] { enter(tab, field, text) }
  for text in ["8.5", "2", "14"] { enter(tab, limit, text) }
  for button in ["With a diagonal", "Turn right"] { tab.click(css(".finder button", text: button)) }
  tab.click("I have a finder")
  tab.reload()
  tab.click("Setup")
  expect tab.texts(css("output")) == ["Not mirrored, upside down"]
  tab.click("I have a finder")
  expect (tab.value(field), tab.value(limit)) == ("4.5", "8.5")
  expect (tab.value("Field of view, in degrees"), tab.value("Faintest star")) == ("2.5", "9.5")
  expect tab.texts(css("output"))
    == ["Eyepiece: Not mirrored, upside down", "Finder: Mirrored, turned 15° right"]
}

test "the browser can say where she is, if she lets it" {
  tab = open_setup()
  tab.set_position(-33.8688, 151.2093)
  tab.click("Use my location")
  expect tab.is_visible("Your browser wouldn't say where you are, so please type it in.")
  tab.set_allowed(:geolocation, true)
  tab.click("Use my location")
  expect (tab.value("Latitude"), tab.value("Longitude")) == ("-33.87", "151.21")
}

test "a kind of telescope sets the mirroring and the rotation" {
  tab = open_setup()
  tab.click("With a diagonal")
  expect text_of(tab, ".alignment output") == "Mirrored, upright"
  expect text_of(tab, ".optics [aria-pressed=true]") == "With a diagonal"
}

test "under the midnight sun there's nothing to start" {
  tab = open_setup()
  enter(tab, "Latitude", "-89")
  tab.click("Tonight")
  expect text_of(tab, ".next-up") == "It doesn't get dark here tonight."
  expect text_of(tab, ".intro h2") == "Nothing is planned"
}

test "a tree in the west rises on the map's side that's marked W" {
  tab = open_setup()
  enter(tab, "Horizon to the west", "30")
  expect number(tab, ".compass:nth-of-type(7)", "x") > 1000.0
  expect text_of(tab, ".compass:nth-of-type(7)") == "W"

  // The map has 30 degrees up at 1000 × tan 30° from its middle, and 10 at 1000 × tan 40°.
  ground = tab.attribute(css(".ground"), "d") else ""
  expect ground.contains("L577.4 0.0L") and ground.contains("L-839.1 ")
}

test "on an equatorial mount, north is straight down in a reflector" {
  tab = open_setup()
  tab.type("Mount", "equatorial")
  tab.click("Guide")
  tab.click("Start with Thistle Swarm")
  expect tab.texts(css(".cardinal text[x='0'][y='900']")) == ["N"]
}
