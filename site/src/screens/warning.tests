// The line that says that a rehearsal's directions aren't for a real telescope.
import test_tabs { BrowserTab, css, wait }
import /site/src/january { clock_at, first_settings, open_in_january }
import /site/src/listening { QuietVoice, said_since }
import /site/src/opening { open_page }
import /site/src/reading { directions_shown, text_of }
import /site/src/state/comfort { Voice }

with test_tabs, Voice = QuietVoice {}

const by_day = "Rehearsal only. Don't aim a real telescope, since the Sun may be there."
const by_night = "Rehearsal only. These directions may not fit the sky now, and finds aren't saved."

// At noon, the Sun is within 5 degrees of where Diphda will be at dusk.
const by_the_sun = """
  name,ra,dec,mag,type
  Diphda,00:43:35,-17:59:12,2
  Goal,00:44:00,-18:10:00,9,galaxy
  """

fn start_at_noon() -> BrowserTab {
  tab = open_in_january(["Goal"], catalog: by_the_sun, field: 2.5)
  for button in ["Read aloud", "Start with Goal"] { tab.click(button) }
  tab
}

fn top_lines(tab: BrowserTab) -> List<Text> { tab.texts(css(".directions :is(.warning, h2)")) }

test "by day she's warned of the Sun on every step, and aloud before she aims"
    with Clock = clock_at("12:00") {
  tab = start_at_noon()
  expect top_lines(tab) == [by_day, "Face south, and look 27 degrees up."]
  expect said_since(0) == ["{by_day} {directions_shown(tab)}"]
  tab.click("I see it")
  expect top_lines(tab)[0] == by_day and said_since(1) == [directions_shown(tab)]
}

test "on a phone, the warning, the headline and her answers are all in sight"
    with Clock = clock_at("12:00") {
  set_time_limit(120s)
  tab = start_at_noon()
  tab.resize(360, 740)
  [warning, headline, answers] = [".warning", ".directions h2", ".answers"].map(
    selector => tab.bounding_box(css(selector))
  ) else panic("there are three")
  expect warning.y >= 0.0 and warning.y + warning.height <= headline.y
  expect headline.y + headline.height <= answers.y and answers.y + answers.height <= 740.5
}

test "in a short, wide window, her answers stay put and cover none of the directions" {
  set_time_limit(120s)
  tab = open_page(first_settings())
  tab.resize(1280, 600)
  tab.click("Start with Thistle Swarm")
  answers = tab.bounding_box(css(".answers"))
  for _ in 0..4 {
    tab.click("I see it")
    expect tab.is_visible(by_day) and tab.bounding_box(css(".answers")) == answers
    expect tab.bounding_boxes(css(".directions > *")).all(line => not line.overlaps(answers))
  }
}

test "by night she's warned only while she looks ahead" with Clock = clock_at("20:00") {
  tab = open_page(first_settings())
  tab.click("Hop to Thistle Swarm")
  expect top_lines(tab) == ["Face east, and look 15 degrees up."]
  tab.click("Tonight")
  tab.type("Rehearse at", "462")
  tab.click("Hop to Thistle Swarm")
  expect text_of(tab, "[role=timer]") == "Rehearsal 1:28 AM"
  expect top_lines(tab) == [by_night, "Face south, and look 47 degrees up."]
  tab.click("Back to now")
  expect top_lines(tab) == ["Face east, and look 15 degrees up."]
}

type Deed = start | see | get_lost | skip | previous_step | look_ahead | come_back | let_time_pass
type Deeds = List<Deed> where it.size <= 12

// Returns false if the page isn't offering that.
fn press(tab: BrowserTab, selector: Str, text: Str? = none) -> Bool {
  button = css("{selector}:enabled", text: text)
  is_offered = tab.count(button) == 1
  if is_offered { tab.click(button) }
  is_offered
}

// Dusk or dawn comes the first time that she lets time pass. Which warning is due is worked out
// from what she did, and not from the page's header.
fn expect_warnings(deeds: [Deed], begins_by_day: Bool) {
  tab = open_in_january(["Steady"])
  tab.click("Read aloud")
  var is_day = begins_by_day, is_ahead = false
  for deed in [Deed.start] + deeds {
    before = Voice.say.calls.size
    match deed {
      :start => {}
      :see => _ = press(tab, ".answers .primary", "I see it")
      :get_lost => _ = press(tab, "button", "I'm lost")
      :skip => _ = press(tab, "button", "Skip target")
      :previous_step => _ = press(tab, "button", "Previous step")
      :come_back => if press(tab, "button", "Back to now") { is_ahead = false }
      :look_ahead => {
        tab.click("Tonight")
        tab.type("Rehearse at", "200")
        is_ahead = true
      }
      :let_time_pass => {
        wait(3m + 10s)
        if is_day == begins_by_day { (is_day, is_ahead) = (not is_day, false) }
      }
    }

    if deed is :start | :look_ahead {
      tab.click("Tonight")
      tab.click("Hop to Steady")
    }

    due = if is_day { by_day } else if is_ahead { by_night } else { "" }
    if tab.count(css(".directions")) == 1 { expect text_of(tab, ".warning:has(~ h2)") == due }
    for speech in said_since(before) {
      is_warned = speech.contains("Aim the telescope") and not due.is_empty()
      expect if is_warned { speech.starts_with(due) } else { not speech.contains("Rehearsal only") }
    }
  }
}

test "whatever she does around dusk, just a rehearsal's directions have a warning" (deeds: Deeds)
    with Clock = clock_at("17:43") {
  set_time_limit(120s)
  expect_warnings(deeds, true)
}

test "and so it is around dawn" (deeds: Deeds) with Clock = clock_at("06:25") {
  set_time_limit(120s)
  expect_warnings(deeds, false)
}
