import test_tabs { BrowserTab, css }
import /site/src/january { clock_at, open_in_january }
import /site/src/reading { eyebrow, finish_hunt, text_of }

with test_tabs

fn statuses(tab: BrowserTab) -> List<Text> { tab.texts(css(".plan :is(.when, strong)")) }

test "Undo puts back a find that Again erased by day, and keeps what she added"
    with Clock = clock_at("12:00") {
  tab = open_in_january(["Far", "Steady"], found: ["Far"])
  tab.click("Hunt Far again")
  tab.click("Targets")
  tab.click("List Sinker")
  is_undone = each(true, false)
  if is_undone { tab.click("Undo") }
  tab.reload()
  if is_undone {
    expect statuses(tab) == ["5:46 PM", "Sinker", "6:16 PM", "Steady", "Found", "Far"]
  } else {
    expect statuses(tab) == ["5:46 PM", "Sinker", "6:16 PM", "Far", "6:46 PM", "Steady"]
  }
}

test "by night, Undo keeps a later find and the hunt that's under way"
    with Clock = clock_at("20:00") {
  tab = open_in_january(["Far", "Sinker", "Steady"], found: ["Far"])
  tab.click("Hunt Far again")
  tab.click("Start with Sinker")
  finish_hunt(tab)
  tab.click("Tonight")
  tab.click("Hop to Steady")
  tab.click("Undo")
  expect eyebrow(tab) == "Steady · First view"
  tab.reload()
  expect statuses(tab) == ["8:00 PM", "Steady", "Found", "Far", "Found", "Sinker"]
}

test "the find goes back to the sky that it came from" with Clock = clock_at("20:00") {
  tab = open_in_january(["Far"], found: ["Far"])
  tab.click("Hunt Far again")
  tab.click("Targets")
  tab.click("Use the made-up sky")
  tab.click("Undo")
  tab.click("Open your catalog")
  tab.click("Use this catalog")
  tab.reload()
  expect statuses(tab) == ["Found", "Far"] and tab.stored(:local, "made-up logbook") is none
}

test "each erased find has its own Undo" with Clock = clock_at("20:00") {
  tab = open_in_january(["Far", "Steady"], found: ["Far", "Steady"])
  for name in ["Far", "Steady"] { tab.click("Hunt {name} again") }
  for _ in 0..2 {
    tab.press("f8")
    tab.press("enter")
  }

  expect statuses(tab) == ["Found", "Far", "Found", "Steady"]
}

test "a rehearsed find has no Undo, which would save it" with Clock = clock_at("12:00") {
  tab = open_in_january(["Steady"])
  tab.click("Start with Steady")
  finish_hunt(tab)
  tab.click("Tonight")
  tab.click("Hunt Steady again")
  expect statuses(tab) == ["6:16 PM", "Steady"] and not tab.is_visible("Undo")
}
