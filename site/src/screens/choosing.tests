import test_tabs { BrowserTab, css, open_tab, role, wait }

with test_tabs

fn with_no_targets() -> BrowserTab {
  tab = open_tab("/")
  tab.click("Targets")
  tab.click("Clear the list")
  tab
}

fn planned(tab: BrowserTab) -> List<Text> {
  tab.click("Tonight")
  tab.texts(css(".plan strong")).sorted()
}

test "an empty list says what to do, and clearing can be undone" {
  tab = with_no_targets()
  expect planned(tab).is_empty()
  expect tab.is_visible("Your list is empty. Choose something under Targets.")
  tab.click("Undo")
  expect planned(tab).size == 8
}

test "a pasted list is matched loosely, and a name that isn't there is reported" {
  tab = with_no_targets()
  tab.paste("Add targets", "heron galaxy, ThistleSwarm\nM31, Heron Galaxy")
  expect tab.is_visible("This sky has no target called M31.")
  tab.reload()
  expect planned(tab) == ["Heron Galaxy", "Thistle Swarm"]
}

test "a target is added by typing part of its name" {
  tab = with_no_targets()
  tab.type("Add targets", "lantern n")
  tab.click(role(:option, "Lantern Nebula"))
  expect planned(tab) == ["Lantern Nebula"]
}

test "the table adds a target, and takes it off again" {
  tab = with_no_targets()
  tab.type("Search the targets", "Thistle Swarm")
  tab.press("enter")
  tab.click("List Thistle Swarm")
  expect planned(tab) == ["Thistle Swarm"]
  tab.click("Targets")
  tab.type("Search the targets", "Thistle Swarm")
  tab.press("enter")
  tab.click("List Thistle Swarm")
  expect planned(tab).is_empty()
}

test "her own list can be had back after a second press" {
  tab = with_no_targets()
  wait(1m)
  tab.paste("Add targets", "Heron Galaxy,")
  tab.click(each("Clear the list", "Suggest a list for tonight"))
  tab.click("Suggest a list for tonight")
  tab.click("Undo")
  expect planned(tab).has("Heron Galaxy")
}
