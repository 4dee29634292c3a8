// These figures were worked out by hand. She's on the equator, where at 09:00 UTC on the tests' day
// right ascension 158.945 is overhead. The sky turns 0.2507 degrees a minute, so a target on the
// equator is above her horizon of 10 degrees while it's within 80 of that. The night is from 04:01
// to 14:24.
import test_tabs { BrowserTab, css, in_row, wait }
import /site/src/opening {
  open_page, settings_with, store_catalog, store_list, store_settings, where_it_is_midnight,
}
import /site/src/reading { enter, eyebrow, numbers_in, text_of }

with test_tabs

const catalog_text = """
  name, ra, dec, mag, type
  Usher, 90.5, 0, 1
  Herald, 96.5, 0, 1
  Stepping Stone, 97.3, 0.2, 9
  Noon, 171, 0, 1
  Porter, 249, 0, 1
  Straggler, 252, 10, 1
  Late, 250.5, 10, 9, galaxy
  Step, 251.2, 10, 8
  High, 170, 0, 8.04, galaxy
  Riser, 250, 0, 9, nebula
  Second, 98, 0, 10, cluster
  Early, 89.5, 0, , globular
  Lonely, 150, 0, 11, galaxy
  Gone, 70, 0, 11, galaxy
  Polar, 150, 85, 11, galaxy
  """

const trail_text = """
  name, ra, dec, mag, type
  Herald, 96.5, 0, 1
  , 97.5, 0, 7
  , 98.5, 0, 7
  , 99.5, 0, 7
  End, 100.5, 0, 9, galaxy
  """

fn open_on_the_equator() -> BrowserTab {
  wanted: List<Text> = ["High", "Riser", "Second", "Early", "Lonely", "Gone", "Polar"]
  open_page(settings_with(place: where_it_is_midnight(0.0)), catalog_text, wanted)
}

test "the plan has each target before it sets, and says why the others are left out" {
  tab = open_on_the_equator()
  expect text_of(tab, ".axis span") == "Dusk 4:01 AM Dawn 2:24 PM"
  expect tab.texts(css(".plan li")) == [
    "9:00 AM Early Globular cluster Sets 9:43 AM Hop",
    "9:30 AM Second Open cluster, mag 10.0 Sets 10:17 AM Hop",
    "10:00 AM High Galaxy, mag 8.0 Up until dawn Hop",
    "10:30 AM Riser Nebula, mag 9.0 Rises 9:45 AM Hop",
    "No chain Lonely Galaxy, mag 11.0 Sets 1:44 PM Hop",
    "Has set Gone Galaxy, mag 11.0 Set at 8:25 AM Hop",
    "Hidden Polar Galaxy, mag 11.0 Below your horizon all night Hop",
  ]
  expect tab.texts(css(".pin text")) == ["Early", "Second", "High", "Lonely"]
  expect tab.is_disabled("Hop to Riser") and not tab.is_disabled("Hop to High")
}

test "a bar shows when its target is up, and its stay" {
  tab = open_on_the_equator()
  night = tab.bounding_box(in_row("Riser", css(".bar")))
  for (part, from, to) in [(".span", 344.0, 623.0), (".stay", 389.0, 419.0)] {
    box = tab.bounding_box(css(".plan li:nth-child(4) {part}"))
    expect (623.0 * (box.x - night.x) / night.width).is_near(from, 1.0)
    expect (623.0 * (box.x + box.width - night.x) / night.width).is_near(to, 1.0)
  }
}

test "if she lingers until the target sets, she's warned, and then led to the next" {
  tab = open_on_the_equator()
  tab.click("Start with Early")
  expect text_of(tab, ".directions h2") == "Face west, and look 22 degrees up."
  expect tab.count(css(".hurry")) == 0
  wait(40m + 10s)
  expect text_of(tab, ".hurry") == "It sets in 3 minutes."

  // Its two views take two minutes.
  wait(1m)
  expect text_of(tab, ".news") == "Early will set before you can reach it. On to Second."
  expect tab.has_text(css(".directions"), "Aim the telescope at Herald")
}

test "a brighter limit in the middle of a hunt takes away the star that it relied on" {
  tab = open_on_the_equator()
  tab.click("Hop to Second")
  tab.click("I see it")
  expect tab.count(css(".to .shared")) == 1
  tab.click("Setup")
  enter(tab, "Faintest star", "8.9")
  tab.click("Guide")
  expect text_of(tab, ".news") == "No chain of stars leads to Second just now. On to Early."
}

// Herald sets at 10:11, and the next view at 10:19.
test "once her first star has set, the previous step doesn't ask her to aim at a faint one" {
  set_time_limit(120s)
  tab = open_on_the_equator()
  store_catalog(tab, trail_text)
  store_list(tab, ["End"])
  tab.click("Start with End")
  for _ in 0..2 { tab.click("I see it") }
  expect eyebrow(tab) == "End · Hop 2 of 2"
  wait(72m)
  tab.click("Previous step")
  expect eyebrow(tab) == "End · Backing up"
  expect text_of(tab, ".directions h2") == "Back up toward 12 o'clock, three quarters of a field."
  expect tab.is_disabled("Previous step")
}

test "a tree in the west shortens the lowest target's stay, and a taller one leaves no time" {
  tab = open_on_the_equator()
  tab.click("Setup")
  enter(tab, "Horizon to the west", "15")
  tab.click("Tonight")
  expect tab.texts(css(".plan li"))[0]
    == "9:00 AM 23 minutes Early Globular cluster Sets 9:23 AM Hop"
  tab.click("Setup")
  enter(tab, "Horizon to the west", "20")
  tab.click("Tonight")
  wait(1m + 10s)
  expect tab.texts(css(".plan li")).has("No time Early Globular cluster Sets 9:03 AM Hop")
}

test "the table has how high each target gets" {
  tab = open_on_the_equator()
  tab.click("Targets")
  rows = tab.texts(css("tbody tr"))
  expect rows.has("High Galaxy 8.0 90° Listed") and rows.last() == "Polar Galaxy 11.0 5° Listed"
  expect rows.has("Riser Nebula 9.0 80° Listed")
}

test "a rehearsal can skip ahead to a target that hasn't risen" {
  tab = open_on_the_equator()
  store_list(tab, ["Riser"])
  expect text_of(tab, ".next-up") == "Nothing is within reach now. Riser is next, at 9:45 AM."
  tab.type("Rehearse at", "0")
  tab.click("Skip ahead to 9:45 AM")
  expect text_of(tab, ".next-up") == "Start with Riser"
}

// Late rises at 9:47, and the only bright star near it at 9:53.
test "a target that's up before its first star is doesn't get written off" {
  tab = open_on_the_equator()
  store_list(tab, ["Late"])
  wait(50m)
  expect text_of(tab, ".next-up") == "Nothing is within reach now. Late is next, at 9:53 AM."
  expect tab.texts(css(".plan .when")) == ["9:53 AM"]
  wait(5m)
  expect text_of(tab, ".next-up") == "Start with Late"
}

// The target is in the open now, and its first star will be behind the trees when it's highest.
test "a target isn't written off because it has no chain when it's highest" {
  set_time_limit(120s)
  heights = [10, 10, 10, 10, 40, 70, 70, 10]
  stars =
    "name,ra,dec,mag,type\n,176.8,2,2\n,179.8,2,7\n,182.8,2,7\n,185.8,2,7\nGoal,188.8,2,,galaxy"
  tab = open_page(
    settings_with(place: where_it_is_midnight(45.0), heights: heights, field: 10.0),
    stars,
  )
  expect tab.texts(css(".plan .when")) == ["9:00 AM"]
  expect text_of(tab, ".next-up") == "Start with Goal"

  wait(2h)
  expect tab.texts(css(".plan .when")) == ["No chain"]
  expect text_of(tab, ".next-up") == "Nothing else on your list is within reach tonight."
  tab.click("Hop to Goal")
  expect tab.is_visible("No chain of stars leads to Goal just now.")
}

test "a skipped target that will set before its turn isn't said to be out of reach" {
  tab = open_on_the_equator()
  store_list(tab, ["Early"])
  wait(11m + 10s)
  tab.click("Start with Early")
  tab.click("Skip target")
  expect text_of(tab, ".next-up") == "Nothing else is planned, but Hop may still reach what's left."
  tab.click("Tonight")
  tab.click("Hop to Early")
  expect eyebrow(tab) == "Early · First view"
}

test "the previous step isn't offered once there's no time to take it again" {
  tab = open_on_the_equator()
  tab.click("Start with Early")
  tab.click("I see it")
  wait(40m + 10s)
  expect not tab.is_disabled("Previous step")
  wait(1m)
  expect tab.is_disabled("Previous step") and tab.is_visible("Found it")
}

test "the plan follows her limit for a first star" {
  tab = open_on_the_equator()
  stars = "name,ra,dec,mag,type\n,170.5,0,3.5\nGoal,170,0,,galaxy"
  store_catalog(tab, stars)
  expect tab.texts(css(".plan .when")) == ["No chain"]
  tab.click("Setup")
  enter(tab, "Faintest first star", "3.5")
  tab.click("Tonight")
  expect tab.texts(css(".plan .when")) == ["9:00 AM"]
}

test "a target among too many faint stars to tell is marked so, and can still be tried" {
  set_time_limit(120s)
  tab = open_on_the_equator()
  crowd = List.filled_by(6000, i => ",170.{i % 100},0.{i / 100},9").join("\n")
  stars = "name,ra,dec,mag,type\nGoal,170,0,,galaxy\n{crowd}"
  store_catalog(tab, stars)
  expect tab.texts(css(".plan .when")) == ["Not sure"] and not tab.is_disabled("Hop to Goal")
  expect text_of(tab, ".next-up") == "Nothing else is planned, but Hop may still reach what's left."
}

// Low clears the southern trees for about three hours, from just before 10:00.
test "a target isn't left out of an empty night because it's up between two whole stays" {
  tab = open_on_the_equator()
  store_settings(tab, settings_with(place: where_it_is_midnight(0.0), stay: 120))
  stars = "name,ra,dec,mag,type\n,194,-78.5,1\nLow,194,-79.2,,galaxy"
  store_catalog(tab, stars)
  store_list(tab, ["Low"])
  expect tab.texts(css(".plan li")) == ["9:52 AM Low Galaxy Up 9:52 AM to 12:48 PM Hop"]
}
