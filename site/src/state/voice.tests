import test_tabs { BrowserTab, css, wait }
import /site/src/january { clock_at, cloud_the_target, hop_by_finder, open_in_january }
import /site/src/listening { QuietVoice, said_since }
import /site/src/reading { corners_of, directions_shown, finish_hunt, text_of }
import ./comfort { Voice }

with test_tabs, Voice = QuietVoice {}

fn start_aloud(wanted: List<Text>) -> BrowserTab {
  tab = open_in_january(wanted)
  tab.click("Read aloud")
  tab.click("Start with {wanted[0]}")
  tab
}

table Ending | reason: Str {
  find       | "You found Sinker."
  skip       | "Sinker is put off for 30 minutes."
  lost       | "There's no other way to Sinker just now."
  cloud      | "A cloud covers Sinker."
  setting    | "Sinker will set before you can reach it."
}

// Returns what was said from the step that ended the hunt until well after it.
fn end_the_hunt(tab: BrowserTab, ending: Ending) -> List<Text> {
  if ending == :find { tab.click("I see it") }
  before = Voice.say.calls.size
  match ending {
    :find => tab.click("Found it")
    :skip => tab.click("Skip target")
    :lost => tab.click("I'm lost")
    :cloud => tab.click("Clouds")
    :setting => wait(41m + 10s)
  }

  wait(1m)
  for screen in ["Tonight", "Guide"] { tab.click(screen) }
  expect text_of(tab, ".resting h2") == ending.reason
  said_since(before)
}

test "the voice says why a hunt has ended, once and to its end" with Clock = clock_at("20:00") {
  ending = Ending.all[each(0..Ending.all.size)]
  expect end_the_hunt(start_aloud(["Sinker"]), ending) == [ending.reason]
}

test "with the voice off, nothing is said" with Clock = clock_at("20:00") {
  tab = open_in_january(["Sinker"])
  tab.click("Start with Sinker")
  expect end_the_hunt(tab, Ending.all[each(0..Ending.all.size)]).is_empty()
}

test "turning the voice off cuts the reason short, for good" with Clock = clock_at("20:00") {
  tab = start_aloud(["Sinker"])
  finish_hunt(tab)
  before = Voice.say.calls.size
  for _ in 0..2 {
    tab.click("Read aloud")
    expect said_since(before) == [""]
  }
}

test "leaving the Guide stops the directions, but she still hears an ending"
    with Clock = clock_at("20:00") {
  tab = start_aloud(["Sinker"])
  before = Voice.say.calls.size
  cloud_the_target(tab)
  expect said_since(before) == ["", "A cloud covers Sinker."]
}

test "if another hunt begins, the reason is only said with its directions"
    with Clock = clock_at("20:00") {
  tab = start_aloud(["Sinker", "Steady"])
  before = Voice.say.calls.size
  tab.click("Skip target")
  directions = directions_shown(tab)
  expect said_since(before) == ["Sinker is put off for 30 minutes. On to Steady. {directions}"]
}

fn expect_at_twilight(reason: Str) {
  tab = open_in_january(["Steady"])
  tab.click("Read aloud")
  if each(false, true) { tab.type("Rehearse at", "200") }
  tab.click("Start with Steady")
  is_hunting = each(true, false)
  if not is_hunting { finish_hunt(tab) }
  before = Voice.say.calls.size
  wait(5m)
  expect tab.is_visible(reason)
  expect said_since(before) == List.filled(if is_hunting { 1 } else { 0 }, copy reason)
}

test "dusk is spoken of if it ends a hunt" with Clock = clock_at("17:43") {
  expect_at_twilight("It's dark now, so the rehearsal is over.")
}

test "dawn is spoken of if it ends a hunt" with Clock = clock_at("06:25") {
  expect_at_twilight("Dawn has come. This is a rehearsal for the next night.")
}

test "a real hunt that ran out of time behind a rehearsal ends aloud when she's back"
    with Clock = clock_at("20:40") {
  tab = start_aloud(["Sinker"])
  tab.click("Tonight")
  tab.type("Rehearse at", "0")
  tab.click("Guide")
  wait(70s)
  before = Voice.say.calls.size
  tab.click("Back to now")
  expect said_since(before) == [Ending.setting.reason]
}

test "each step of a finder's chain is read, and names what to look through"
    with Clock = clock_at("20:00") {
  tab = hop_by_finder(0)
  for (button, instrument) in [
    ("Read aloud", "finder"), ("I see it", "finder"), ("I see it", "eyepiece"),
    ("I see it", "eyepiece"),
  ] {
    before = Voice.say.calls.size
    tab.click(button)
    shown = directions_shown(tab)
    expect said_since(before) == [shown] and shown.contains("the {instrument}")
  }
}

test "a press reads the step that it leads to once, and a second press reads nothing"
    with Clock = clock_at("20:00") {
  tab = hop_by_finder(0)
  tab.click("Read aloud")
  before = Voice.say.calls.size
  for _ in 0..2 {
    tab.click("I have view 3, pair")
    shown = directions_shown(tab)
    expect said_since(before) == [shown] and shown.starts_with("In the eyepiece, move toward 10")
  }
}

fn expect_a_press_to_be_read(tab: BrowserTab, place: Int) {
  before = Voice.say.calls.size
  tab.click(css(".patterns li:nth-child({place}) button"))
  expect said_since(before) == [directions_shown(tab)]
}

test "a press is read if it leads to the view that she was backing up to"
    with Clock = clock_at("20:00") {
  tab = hop_by_finder(2)
  for button in ["Read aloud", "I'm lost"] { tab.click(button) }
  expect_a_press_to_be_read(tab, 1)
}

// One way leads west from Lead, through Fork. The other branches off there, and is longer.
const forked_sky = """
  name,ra,dec,mag,type
  Lead,60,0,2
  ,56,0,7
  Fork,52,0,4
  ,48,0,7
  ,44,0,4
  ,40,0,7
  ,36,0,4
  ,32,0,7
  ,52,4,7
  ,52,8,5
  ,48,9,7
  ,44,9,5
  ,40,9,7
  ,36,9,5
  ,32,8,7
  ,29,6,5
  ,29,3,7
  Goal,29,0,,galaxy
  """

test "a press is read if it leads to the same view by another step" with Clock = clock_at("20:00") {
  tab = open_in_january(["Goal"], catalog: forked_sky)
  for button in ["Read aloud", "Start with Goal", "I see it", "I see it", "I see it", "Clouds"] {
    tab.click(button)
  }

  // The detour goes back through Fork, which is now both the second view and the fourth.
  drawn = [2, 4].map(place => corners_of(tab, ".patterns li:nth-child({place}) .outline"))
  expect drawn[0] == drawn[1]
  for place in [1, 3] { expect_a_press_to_be_read(tab, place) }
}
