// Each text here is as some version of the page saved it, so leave it as it is.
import json
import test_tabs { BrowserTab, css }
import /site/src/january { clock_at }
import /site/src/opening { open_page }
import /site/src/reading { enter, eyebrow, text_of }

with test_tabs, Clock = clock_at("18:00")

const saved_with_a_finder = `{"place":{"latitude":45,"longitude":0},`
  + `"scope":{"field":1,"limit":11,"naked_eye":3,"has_finder":true,"finder":{"field":7,"limit":7.5}},`
  + `"orientation":{"mount":"equatorial","is_mirrored":false,"turn":30},`
  + `"is_finder_mirrored":true,"finder_turn":90,"stay":20}`

const one_way = """
  name,ra,dec,mag,type
  Lead,60,0,2
  Link,57.6,0,7
  Gate,55.2,0,6
  Step,54.85,0.2,10
  Goal,54.5,0.4,9,galaxy
  """

fn open_setup(saved: Str) -> BrowserTab {
  tab = open_page(saved, one_way, ["Goal"])
  tab.click("Setup")
  tab
}

// Her place and stay, then her telescope's numbers, and then her finder's.
fn numbers(tab: BrowserTab) -> List<F64?> {
  labels: List<Text> = [
    "Latitude", "Longitude", "Minutes for each target", "Field of view, in degrees",
    "Faintest star", "Faintest first star", "Finder's field, in degrees", "Finder's faintest star",
  ]

  labels.map(label => tab.value(label).to_float())
}

fn orientations_shown(tab: BrowserTab) -> List<Text> {
  [tab.value("Mount")] + tab.texts(css("output"))
}

// The first hop is in the finder, and the third is in the eyepiece.
fn first_and_third_hops(tab: BrowserTab) -> List<Text> {
  for button in ["Tonight", "Start with Goal"] { tab.click(button) }
  headlines = List.filled_by(3, hop => {
    tab.click("I see it")
    expect eyebrow(tab) == "Goal · Hop {hop + 1} of 3"
    text_of(tab, ".directions h2")
  })

  [headlines[0], headlines[2]]
}

fn hops_toward(in_finder: Int, in_eyepiece: Int) -> List<Text> {
  [
    "In the finder, move toward {in_finder} o'clock, two thirds of a field.",
    "In the eyepiece, move toward {in_eyepiece} o'clock, three quarters of a field.",
  ]
}

test "each saved setting is shown, and goes to its own instrument" {
  tab = open_setup(saved_with_a_finder)
  expect numbers(tab) == [45.0, 0.0, 20.0, 1.0, 11.0, 3.0, 7.0, 7.5]
  expect orientations_shown(tab) == [
    "equatorial",
    "Eyepiece: Not mirrored, turned 30° right",
    "Finder: Mirrored, turned 90° right",
  ]
  expect first_and_third_hops(tab) == hops_toward(12, 3)
}

test "both instruments go by a new mount, and each keeps its mirroring and turn" {
  tab = open_setup(saved_with_a_finder)
  tab.type("Mount", "alt_azimuth")
  tab.reload()
  tab.click("Setup")
  expect orientations_shown(tab) == [
    "alt_azimuth",
    "Eyepiece: Not mirrored, turned 30° right",
    "Finder: Mirrored, turned 90° right",
  ]
  expect first_and_third_hops(tab) == hops_toward(1, 2)
}

test "the finder's kind of view changes neither the mount nor the eyepiece" {
  tab = open_setup(saved_with_a_finder)
  tab.click(css(".finder button", text: "Binoculars"))
  tab.reload()
  tab.click("Setup")
  expect orientations_shown(tab)
    == ["equatorial", "Eyepiece: Not mirrored, turned 30° right", "Finder: Not mirrored, upright"]
  expect first_and_third_hops(tab) == hops_toward(3, 3)
}

expect json.try_decode<SavedSettings>("\{}")?.opened() == Settings {}

test "a setting that the saved text lacks is as it is at first" {
  tab = open_setup(
    each(
      `{"place":{"latitude":45,"longitude":0}}`,
      `{"place":{"latitude":45,"longitude":0},"scope":{"finder":{}},"orientation":{}}`,
    )
  )

  tab.click("I have a finder")
  expect numbers(tab) == [45.0, 0.0, 30.0, 2.5, 9.5, 3.0, 6.0, 8.0]
  expect orientations_shown(tab)
    == ["alt_azimuth", "Eyepiece: Not mirrored, upside down", "Finder: Not mirrored, upside down"]
}

// Another tab may still have an earlier version of the page open.
test "a change is saved in the layout that earlier versions read" {
  tab = open_setup(saved_with_a_finder)
  enter(tab, "Finder's field, in degrees", "5.5")
  expect tab.stored(:local, "settings")
    == `{"place":{"latitude":45,"longitude":0},`
      + `"horizon":{"heights":[10,10,10,10,10,10,10,10]},`
      + `"scope":{"field":1,"limit":11,"naked_eye":3,"has_finder":true,"finder":{"field":5.5,"limit":7.5}},`
      + `"orientation":{"mount":"equatorial","is_mirrored":false,"turn":30},`
      + `"is_finder_mirrored":true,"finder_turn":90,"stay":20}`
}
