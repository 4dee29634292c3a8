import test_tabs { BrowserTab, css, open_tab, wait }
import /site/src/opening { open_at_night, open_page, settings_with, store_catalog }
import /site/src/reading { center_of, finish_hunt, text_of }
import /site/src/sky/earth { Place }

with test_tabs

fn first_planned(tab: BrowserTab) -> Text { tab.texts(css(".plan strong"))[0] }

test "by day it's a rehearsal, where a find moves the clock on and isn't saved" {
  tab = open_tab("/")
  expect text_of(tab, ".clock") == "Rehearsal 6:51 PM"
  expect text_of(tab, ".intro h2") == "8 targets, before they set"
  tab.click("Start with Thistle Swarm")
  finish_hunt(tab)
  expect text_of(tab, ".clock") == "Rehearsal 7:21 PM"
  tab.click("Tonight")
  expect text_of(tab, ".intro h2") == "1 found, 7 to go"
  tab.reload()
  expect text_of(tab, ".intro h2") == "8 targets, before they set"
}

test "after dark the clock is real, and a find is kept until she hunts it again" {
  tab = open_at_night()
  expect text_of(tab, ".clock") == "Now 9:00 AM"
  name = first_planned(tab)
  tab.click("Hop to {name}")
  finish_hunt(tab)
  wait(121s)
  expect text_of(tab, ".clock") == "Now 9:02 AM"
  tab.reload()
  expect tab.texts(css(".plan .when")).last() == "Found"
  tab.click("Hunt {name} again")
  expect first_planned(tab) == name
}

test "looking ahead leaves a real hunt where it was" {
  tab = open_at_night()
  name = first_planned(tab)
  tab.click("Hop to {name}")
  tab.click("I see it")
  step = text_of(tab, ".directions")
  tab.click("Tonight")
  tab.type("Rehearse at", "630")
  expect text_of(tab, ".clock [role=timer]") == "Rehearsal 2:20 PM"
  tab.click("Back to now")
  tab.click("Carry on to {name}")
  expect text_of(tab, ".directions") == step
}

test "a cloud on the map puts off the target under it, until the sky clears" {
  tab = open_tab("/")
  (x, y) = center_of(tab, ".pin.lit circle")
  tab.point_at(css(".sky-map"), x, y)
  tab.pointer_down()
  tab.pointer_up()
  expect first_planned(tab) == "Thistle Swarm"

  tab.click("Mark clouds")
  tab.point_at(css(".sky-map"), x, y)
  tab.pointer_down()
  tab.pointer_up()
  cloud = center_of(tab, ".sky-map .cloud")
  expect (cloud.0 - x).hypot(cloud.1 - y) < 20.0
  expect tab.texts(css(".plan strong"))[1] == "Thistle Swarm"
  tab.click("Hop to Thistle Swarm")
  expect tab.is_visible("A cloud covers Thistle Swarm.")

  tab.click("The sky has cleared")
  expect first_planned(tab) == "Thistle Swarm"
}

fn open_just_before_dusk() -> BrowserTab {
  open_page(settings_with(place: Place { latitude: 0.0, longitude: 149.0 }))
}

test "at dusk a rehearsal gives way to the real night, and leaves nothing behind" {
  tab = open_just_before_dusk()
  tab.click(css(".next-up button"))
  wait(10m)
  expect tab.is_visible("It's dark now, so the rehearsal is over.")
  expect text_of(tab, ".clock").starts_with("Now") and tab.is_visible("Ready when you are.")

  tab.click("Tonight")
  tab.type("Rehearse at", "30")
  tab.click(css(".next-up button"))
  finish_hunt(tab)
  tab.click("Back to now")
  tab.click("Tonight")
  tab.type("Rehearse at", "40")
  expect text_of(tab, ".intro h2") == "8 targets, before they set"
}

test "a find that she rehearsed by day doesn't keep the clock from being real after dark" {
  tab = open_just_before_dusk()
  tab.click(css(".next-up button"))
  finish_hunt(tab)
  wait(10m)
  expect text_of(tab, ".clock") == "Now 9:10 AM"
}

// The target never sets. At longitude -60 dawn is within the hour, and dusk is at 10:52 PM.
fn open_near_the_pole(longitude: F64) -> BrowserTab {
  tab = open_page(settings_with(place: Place { latitude: 50.0, longitude }))
  store_catalog(tab, "name,ra,dec,mag,type\n,170.5,80,1\nGoal,170,80,,galaxy")
  tab
}

test "last night's hunt doesn't come back in the middle of a hop" {
  set_time_limit(120s)
  tab = open_near_the_pole(-60.0)
  tab.click("Start with Goal")
  tab.click("I see it")
  wait(14h + 5s)
  expect text_of(tab, ".clock") == "Now 11:00 PM" and tab.is_visible("Ready when you are.")
}

type Pastime = hop | find | skip | clouds

fn both_screens(tab: BrowserTab) -> List<Text> {
  ["Guide", "Tonight"].map(screen => {
    tab.click(screen)
    text_of(tab, ".clock, main")
  })
}

test "after dusk or dawn the page is as a reload would leave it, but for the offer of a find" {
  set_time_limit(240s)
  (longitude, clock_after) = each((147.0, "Now"), (-54.0, "Rehearsal"))
  tab = open_near_the_pole(longitude)
  expect not text_of(tab, ".clock").starts_with(clock_after)
  if each(false, true) { tab.type("Rehearse at", "200") }
  was_real = text_of(tab, ".clock").starts_with("Now")
  tab.click("Start with Goal")
  pastime: Pastime = each(:hop, :find, :skip, :clouds)
  match pastime {
    :hop => tab.click("I see it")
    :find => finish_hunt(tab)
    :skip => tab.click("Skip target")
    :clouds => tab.click("Clouds")
  }

  wait(30m + 10s)
  left_open = both_screens(tab)
  tab.reload()
  var expected = both_screens(tab)
  if was_real and pastime == :hop {
    expected[0] = expected[0].replace("Start with Goal", "I found Goal Start with Goal")
  }

  expect left_open == expected and left_open[0].starts_with(clock_after)
}
