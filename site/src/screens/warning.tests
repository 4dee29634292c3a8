// The line that says that a rehearsal's directions aren't for a real telescope.
import test_tabs { BrowserTab, css }
import /site/src/january { clock_at, first_settings, open_in_january }
import /site/src/reading { open_with, text_of }
import /site/src/state/comfort { Voice }
import /site/src/state/voice { QuietVoice, said_since }

with test_tabs, Voice = QuietVoice {}

const by_day = "Rehearsal only. Don't aim a real telescope, since the Sun may be there."
const by_night = "Rehearsal only. These directions may not fit the sky now, and finds aren't saved."

// At noon, the Sun is within 5 degrees of where Diphda will be at dusk.
const by_the_sun = """
  name,ra,dec,mag,type
  Diphda,00:43:35,-17:59:12,2
  Goal,00:44:00,-18:10:00,9,galaxy
  """

fn start_at_noon() -> BrowserTab {
  tab = open_in_january(["Goal"], catalog: by_the_sun, field: 2.5)
  for button in ["Read aloud", "Start with Goal"] { tab.click(button) }
  tab
}

fn top_lines(tab: BrowserTab) -> List<Text> { tab.texts(css(".directions :is(.warning, h2)")) }

fn directions(tab: BrowserTab) -> Text { text_of(tab, ".directions :is(h2, .detail)") }

test "by day she's warned of the Sun on every step, and aloud before she aims"
    with Clock = clock_at("12:00") {
  tab = start_at_noon()
  expect top_lines(tab) == [by_day, "Face south, and look 27 degrees up."]
  expect said_since(0) == ["{by_day} {directions(tab)}"]
  tab.click("I see it")
  expect top_lines(tab)[0] == by_day and said_since(1) == [directions(tab)]
}

test "on a phone, the warning, the headline and her answers are all in sight"
    with Clock = clock_at("12:00") {
  set_time_limit(120s)
  tab = start_at_noon()
  tab.resize(360, 740)
  [warning, headline, answers] = [".warning", ".directions h2", ".answers"].map(
    selector => tab.bounding_box(css(selector))
  ) else panic("there are three")
  expect warning.y >= 0.0 and warning.y + warning.height <= headline.y
  expect headline.y + headline.height <= answers.y and answers.y + answers.height <= 740.5
}

test "by night she's warned only while she looks ahead" with Clock = clock_at("20:00") {
  tab = open_with(first_settings)
  tab.click("Hop to Thistle Swarm")
  expect top_lines(tab) == ["Face east, and look 15 degrees up."]
  tab.click("Tonight")
  tab.type("Rehearse at", "462")
  tab.click("Hop to Thistle Swarm")
  expect text_of(tab, "[role=timer]") == "Rehearsal 1:28 AM"
  expect top_lines(tab) == [by_night, "Face south, and look 47 degrees up."]
  tab.click("Back to now")
  expect top_lines(tab) == ["Face east, and look 15 degrees up."]
}
