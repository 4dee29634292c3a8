// "I found …", which the Guide offers when passing time has taken "Found it" away.
import test_tabs { BrowserTab, css, wait }
import /site/src/january { clock_at, open_in_january }
import /site/src/reading { text_of }

with test_tabs

// West sets at 8:39 PM, and Goal at 9:07. Steady is up all night.
const setting_sky = """
  name,ra,dec,mag,type
  West,322,20,2
  Mid,325,20,7
  Goal,329,20,9,galaxy
  North,100,72,2
  Steady,100,75,9,galaxy
  """

fn begin_with(wanted: List<Text>) -> BrowserTab {
  tab = open_in_january(wanted, catalog: setting_sky)
  tab.click("Start with {wanted[0]}")
  tab
}

fn offers(tab: BrowserTab) -> List<Text> {
  tab.texts(css("button")).filter(label => label.starts_with("I found"))
}

fn eyebrow(tab: BrowserTab) -> Text { text_of(tab, ".directions .eyebrow") }

fn saved_finds(tab: BrowserTab) -> List<Text> {
  tab.reload()
  tab.texts(css(".plan li:has([aria-label$=again]) strong"))
}

test "when an earlier star sets, she can still say that she found the target"
    with Clock = clock_at("20:30") {
  tab = begin_with(["Goal", "Steady"])
  tab.click("I see it")
  wait(8m + 10s)
  expect tab.is_visible("Found it") and offers(tab).is_empty()
  wait(1m)
  news = "No chain of stars leads to Goal just now. On to Steady."
  expect text_of(tab, ".news") == news and offers(tab) == ["I found Goal"]
  wait(2m)
  tab.click("I found Goal")
  expect offers(tab).is_empty() and eyebrow(tab) == "Steady · First view"
  expect text_of(tab, ".news") == news and saved_finds(tab) == ["Goal"]
}

test "nothing is offered for a target that she hadn't reached" with Clock = clock_at("20:30") {
  tab = begin_with(["Goal", "Steady"])
  wait(9m + 10s)
  expect eyebrow(tab) == "Steady · First view" and offers(tab).is_empty()
}

test "a find is saved even after dawn" with Clock = clock_at("06:20") {
  tab = begin_with(["Steady"])
  tab.click("I see it")
  wait(10m + 10s)
  expect text_of(tab, "[role=timer]").starts_with("Rehearsal") and eyebrow(tab) == ""
  expect offers(tab) == ["I found Steady"]
  tab.click("I found Steady")
  expect offers(tab).is_empty() and saved_finds(tab) == ["Steady"]
}
