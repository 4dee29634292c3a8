import test_tabs { css, open_tab, wait }
import ./reading { text_of }

type QuietVoice {}

QuietVoice is Voice {
  fn say(self, _text: Str) {}
}

fn last_said() -> Text { Voice.say.calls.last()?.args.text else "" }

test "the voice reads each step as it's shown, until it's turned off"
    with test_tabs, Voice = QuietVoice {} {
  tab = open_tab("/")
  tab.click("Start with Thistle Swarm")
  expect last_said() == ""
  for button in ["Read aloud", "I see it", "Mirror", "I'm lost"] {
    tab.click(button)
    expect last_said() == text_of(tab, ".directions :is(.news, h2, .detail)")
  }

  tab.click("Read aloud")
  expect last_said() == ""
}

test "keys work the guide, but only while it's showing, and not by being held" with test_tabs {
  tab = open_tab("/")
  tab.click("Start with Thistle Swarm")
  tab.key_down("n")
  tab.key_repeat("n")
  tab.key_up("n")
  expect text_of(tab, ".directions .eyebrow") == "Thistle Swarm · Hop 1 of 5"
  tab.click("Tonight")
  tab.press("n")
  tab.click("Guide")
  expect text_of(tab, ".directions .eyebrow") == "Thistle Swarm · Hop 1 of 5"
  for key in ["m", "]", "]", "[", "b"] { tab.press(key) }
  expect text_of(tab, ".alignment output") == "Mirrored, turned 165° left"
  expect text_of(tab, ".directions .eyebrow") == "Thistle Swarm · First view"
  tab.press("?")
  expect tab.is_visible("Show these keys")
}

test "the dimmer has three steps, and is remembered" with test_tabs {
  tab = open_tab("/")
  tab.click("Dim the page")
  tab.click("Dim the page")
  tab.reload()
  expect tab.count(css(".glow-dimmest")) == 1
  tab.click("Dim the page")
  expect tab.count(css(".glow-full")) == 1
}
