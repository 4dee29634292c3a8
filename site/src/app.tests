import test_tabs { css, open_tab, wait }
import ./listening { QuietVoice }
import ./opening { open_at_night }
import ./reading { directions_shown, expect_the_time_on_one_line, eyebrow, text_of }

fn last_said() -> Text { Voice.say.calls.last()?.args.text else "" }

test "the voice reads each step as it's shown, until it's turned off"
    with test_tabs, Voice = QuietVoice {} {
  tab = open_tab("/")
  tab.click("Start with Thistle Swarm")
  expect last_said() == ""
  for button in ["Read aloud", "I see it", "Mirror", "I'm lost"] {
    tab.click(button)
    shown = "{text_of(tab, ".news")} {directions_shown(tab)}".trim()
    is_by_eye = shown.contains("Aim the telescope")
    expect last_said() == if is_by_eye { "{text_of(tab, ".warning")} {shown}" } else { shown }
  }

  tab.click("Read aloud")
  expect last_said() == ""
}

test "keys work the guide, but only while it's showing, and not by being held" with test_tabs {
  tab = open_tab("/")
  tab.click("Start with Thistle Swarm")
  tab.key_down("n")
  tab.key_repeat("n")
  tab.key_up("n")
  expect eyebrow(tab) == "Thistle Swarm · Hop 1 of 4"
  tab.click("Tonight")
  tab.press("n")
  tab.click("Guide")
  expect eyebrow(tab) == "Thistle Swarm · Hop 1 of 4"
  for key in ["m", "]", "]", "[", "b"] { tab.press(key) }
  expect text_of(tab, ".alignment output") == "Mirrored, turned 165° left"
  expect eyebrow(tab) == "Thistle Swarm · First view"
  tab.press("?")
  expect tab.is_visible("Show these keys")
}

test "the dimmer has three steps, and is remembered" with test_tabs {
  tab = open_tab("/")
  tab.click("Dim the page")
  tab.click("Dim the page")
  tab.reload()
  expect tab.count(css(".glow-dimmest")) == 1
  tab.click("Dim the page")
  expect tab.count(css(".glow-full")) == 1
}

test "every screen fits a phone, and the guide's buttons stay put" with test_tabs {
  set_time_limit(120s)
  tab = open_tab("/")
  tab.resize(360, 640)
  tab.click("Start with Thistle Swarm")
  for button in ["I see it", "I see it", "I'm lost", "Clouds"] {
    tab.click(button)
    box = tab.bounding_box(css(".answers"))
    expect (box.y + box.height).is_near(640.0, 1.0)
  }

  for shown in Screen.all {
    tab.click(shown.label)
    expect not tab.overflows_horizontally(css("html"))
  }
}

test "on a phone, a rehearsal's time is on one line, by day and by night" with test_tabs {
  set_time_limit(120s)
  tab = if each(true, false) { open_tab("/") } else { open_at_night() }
  tab.resize(360, 640)
  for after_dusk in ["1", "235", "345"] {
    tab.type("Rehearse at", after_dusk)
    expect text_of(tab, "[role=timer]").starts_with("Rehearsal")
    expect_the_time_on_one_line(tab)
  }
}

test "nothing that she presses at random breaks the page" with test_tabs {
  set_time_limit(240s)
  tab = open_tab("/")
  if each(true, false) { tab.click("Start with Thistle Swarm") }
  tab.run_random_steps(60)
}
