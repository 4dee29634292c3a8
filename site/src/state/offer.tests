// "I found …", which the Guide offers when passing time has taken "Found it" away.
import test_tabs { BrowserTab, css, wait }
import /site/src/january { clock_at, january_sky, open_in_january }
import /site/src/reading { enter, eyebrow, text_of }

with test_tabs

// West sets at 8:39 PM, and Goal at 9:07. Steady is up all night.
const setting_sky = """
  name,ra,dec,mag,type
  West,322,20,2
  Mid,325,20,7
  Goal,329,20,9,galaxy
  North,100,72,2
  Steady,100,75,9,galaxy
  """

fn begin_with(wanted: List<Text>) -> BrowserTab {
  tab = open_in_january(wanted, catalog: setting_sky)
  tab.click("Start with {wanted[0]}")
  tab
}

fn offers(tab: BrowserTab) -> List<Text> {
  tab.texts(css("button")).filter(label => label.starts_with("I found"))
}

fn saved_finds(tab: BrowserTab) -> List<Text> {
  tab.reload()
  tab.texts(css(".plan li:has([aria-label$=again]) strong"))
}

test "when an earlier star sets, she can still say that she found the target"
    with Clock = clock_at("20:30") {
  tab = begin_with(["Goal", "Steady"])
  tab.click("I see it")
  wait(8m + 10s)
  expect tab.is_visible("Found it") and offers(tab).is_empty()
  wait(1m)
  news = "No chain of stars leads to Goal just now. On to Steady."
  expect text_of(tab, ".news") == news and offers(tab) == ["I found Goal"]
  wait(2m)
  tab.click("I found Goal")
  expect offers(tab).is_empty() and eyebrow(tab) == "Steady · First view"
  expect text_of(tab, ".news") == news and saved_finds(tab) == ["Goal"]
}

test "nothing is offered for a target that she hadn't reached" with Clock = clock_at("20:30") {
  tab = begin_with(["Goal", "Steady"])
  wait(9m + 10s)
  expect eyebrow(tab) == "Steady · First view" and offers(tab).is_empty()
}

test "a find is saved even after dawn" with Clock = clock_at("06:20") {
  tab = begin_with(["Steady"])
  tab.click("I see it")
  wait(10m + 10s)
  expect text_of(tab, "[role=timer]").starts_with("Rehearsal") and eyebrow(tab) == ""
  expect offers(tab) == ["I found Steady"]
  tab.click("I found Steady")
  expect text_of(tab, ".resting h2") == "You found Steady."
  expect offers(tab).is_empty() and saved_finds(tab) == ["Steady"]
}

// A fainter star leads to Goal too, for a few minutes after West has set.
fn with_another_way() -> Text { "{setting_sky}\nNext,322.5,20.5,2.9" }

type Pause = a_minute | five_minutes | look_ahead | come_back | look_at_the_plan
type Pauses = List<Pause> where it.size <= 8

// She reaches the first of these targets, and then does nothing to the hunt until she records it.
fn expect_to_record(wanted: List<Text>, catalog: Text, pauses: [Pause]) {
  tab = open_in_january(wanted, catalog: catalog)
  tab.click("Hop to {wanted[0]}")
  while not tab.is_visible("Found it") { tab.click("I see it") }
  for pause in pauses + [Pause.come_back] {
    match pause {
      :a_minute => wait(1m)
      :five_minutes => wait(5m)
      :look_at_the_plan => tab.click("Tonight")
      :come_back => if tab.is_visible("Back to now") { tab.click("Back to now") }
      :look_ahead => {
        tab.click("Tonight")
        tab.type("Rehearse at", "400")
      }
    }
  }

  tab.click("Guide")
  ways = offers(tab) + tab.texts(css("button", text: "Found it"))
  expect ways.size == 1
  tab.click(ways[0])
  expect saved_finds(tab) == [wanted[0]]
}

type Fate = cut_off | cut_off_alone | started_again | set

test "however time passes, she can record a target that she reached" (fate: Fate, pauses: Pauses)
    with Clock = clock_at("20:37") {
  set_time_limit(120s)
  match fate {
    :cut_off => expect_to_record(["Goal", "Steady"], setting_sky, pauses)
    :cut_off_alone => expect_to_record(["Goal"], setting_sky, pauses)
    :started_again => expect_to_record(["Goal"], with_another_way(), pauses)
    :set => expect_to_record(["Sinker", "Far"], january_sky(), pauses)
  }
}

test "and so she can around dawn" (pauses: Pauses) with Clock = clock_at("06:25") {
  set_time_limit(120s)
  expect_to_record(["Steady"], setting_sky, pauses)
}

// It's 8:39 PM, and West has just set while she was at Goal.
fn with_an_offer(wanted: List<Text>, catalog: Text = setting_sky) -> BrowserTab {
  tab = open_in_january(wanted, catalog: catalog)
  for button in ["Hop to Goal", "I see it"] { tab.click(button) }
  wait(2m + 10s)
  expect offers(tab) == ["I found Goal"]
  tab
}

test "the offer goes, with nothing saved, once she has moved on" with Clock = clock_at("20:37") {
  tab = with_an_offer(["Goal", "Steady"])
  buttons: Str = each(
    "I see it",
    "I'm lost",
    "Clouds",
    "Skip target",
    "I have view 1, North",
    "Tonight > Hop to Steady",
    "Tonight > Rehearse at > Hop to Steady",
    "Targets > Use the made-up sky > Guide",
    "Reload > Guide",
  )
  for button in buttons.split_text(" > ") {
    match button {
      "Rehearse at" => tab.type(button, "400")
      "Reload" => tab.reload()
      else => tab.click(button)
    }
  }

  expect offers(tab).is_empty() and tab.count(css(".guide, .resting")) == 1
  expect not (tab.stored(:local, "logbook") else "").contains(`"found":["Goal"]`)
}

test "it stays through anything else" with Clock = clock_at("20:37") {
  tab = with_an_offer(["Goal", "Steady"])
  for button in ["Mirror", "Tonight", "Hop to Goal"] { tab.click(button) }
  expect tab.is_visible("No chain of stars leads to Goal just now.")
  for button in ["Carry on to Steady", "Setup"] { tab.click(button) }
  enter(tab, "Faintest star", "8")
  wait(40m)
  tab.click("Guide")
  tab.click("I found Goal")
  expect (tab.stored(:local, "logbook") else "").contains(`"found":["Goal"]`)
}

test "it ends a new hunt for the same target, even one that's behind a rehearsal"
    with Clock = clock_at("20:37") {
  tab = with_an_offer(["Goal"], with_another_way())
  expect eyebrow(tab) == "Goal · First view"
  is_ahead = each(false, true)
  if is_ahead {
    tab.click("Tonight")
    tab.type("Rehearse at", "400")
    tab.click("Guide")
  }

  tab.click("I found Goal")
  if is_ahead { tab.click("Back to now") }
  expect text_of(tab, ".resting h2") == "You found Goal." and offers(tab).is_empty()

  // This is the target's own view, and not the one that she was sent back to.
  expect tab.count(css(".prize .target-mark")) == 1 and saved_finds(tab) == ["Goal"]
}

test "nothing is offered in a rehearsal, or if it's a setting that takes the target away"
    with Clock = clock_at("20:30") {
  tab = open_in_january(["Goal"], catalog: setting_sky)
  is_rehearsal = each(true, false)
  if is_rehearsal { tab.type("Rehearse at", "165") }
  for button in ["Hop to Goal", "I see it", "Tonight"] { tab.click(button) }
  if is_rehearsal {
    tab.type("Rehearse at", "175")
  } else {
    tab.click("Setup")
    enter(tab, "Horizon to the west", "40")
  }

  tab.click("Guide")
  expect tab.count(css(".resting")) == 1 and offers(tab).is_empty()
}

test "on a small phone, the offer is in sight, and clear of the notice of dawn"
    with Clock = clock_at("06:26") {
  set_time_limit(120s)
  tab = begin_with(["Steady"])
  tab.resize(360, 640)
  tab.click("I see it")
  wait(3m)
  offer = tab.bounding_box("I found Steady")
  expect offer.y >= 0.0 and offer.y + offer.height <= tab.bounding_box(css(".toast")).y
}
