import test_tabs { BrowserTab, css, open_blank_tab, open_tab, role, wait }

with test_tabs

fn with_no_targets() -> BrowserTab {
  tab = open_tab("/")
  tab.click("Targets")
  tab.click("Clear the list")
  tab
}

fn planned(tab: BrowserTab) -> List<Text> {
  tab.click("Tonight")
  tab.texts(css(".plan strong")).sorted()
}

test "an empty list says what to do, and clearing can be undone" {
  tab = with_no_targets()
  expect planned(tab).is_empty()
  expect tab.is_visible("Your list is empty. Choose something under Targets.")
  tab.click("Undo")
  expect planned(tab).size == 8
}

test "a pasted list is matched loosely, and a name that isn't there is reported" {
  tab = with_no_targets()
  tab.paste("Add targets", "heron galaxy, ThistleSwarm\nM31, Heron Galaxy")
  expect tab.is_visible("This sky has no target called M31.")
  tab.reload()
  expect planned(tab) == ["Heron Galaxy", "Thistle Swarm"]
}

test "a target is added by typing part of its name" {
  tab = with_no_targets()
  tab.type("Add targets", "lantern n")
  tab.click(role(:option, "Lantern Nebula"))
  expect planned(tab) == ["Lantern Nebula"]
}

test "the table adds a target, and takes it off again" {
  tab = with_no_targets()
  tab.type("Search the targets", "Thistle Swarm")
  tab.press("enter")
  tab.click("List Thistle Swarm")
  expect planned(tab) == ["Thistle Swarm"]
  tab.click("Targets")
  tab.type("Search the targets", "Thistle Swarm")
  tab.press("enter")
  tab.click("List Thistle Swarm")
  expect planned(tab).is_empty()
}

test "her own list can be had back after a second press" {
  tab = with_no_targets()
  wait(1m)
  tab.paste("Add targets", "Heron Galaxy,")
  tab.click(each("Clear the list", "Suggest a list for tonight"))
  tab.click("Suggest a list for tonight")
  tab.click("Undo")
  expect planned(tab).has("Heron Galaxy")
}

type Meanwhile = clear | suggest | add_another | switch_sky

test "Undo brings back her list and loses nothing, whatever she did meanwhile" {
  set_time_limit(120s)
  tab = open_blank_tab()
  tab.store(:local, "made-up logbook", `{"wanted":["Heron Galaxy"]}`)
  tab.visit("/")
  tab.click("Targets")
  tab.click(each("Clear the list", "Suggest a list for tonight"))
  meanwhile: Meanwhile = each(:switch_sky, :add_another, :clear, :suggest)
  match meanwhile {
    :clear => if not tab.is_disabled("Clear the list") { tab.click("Clear the list") }
    :suggest => tab.click("Suggest a list for tonight")
    :add_another => tab.paste("Add targets", "Lantern Nebula,")
    :switch_sky => {
      for button in ["Paste a catalog", "Try an example", "Use this catalog"] { tab.click(button) }
    }
  }

  if tab.count(css(".toast")) == 2 {
    tab.click(css(".toast:nth-child({each(1, 2)} of .toast) button", text: "Undo"))
  }

  tab.click("Undo")
  if meanwhile == :switch_sky {
    expect planned(tab).size == 4
    tab.click("Targets")
    tab.click("Use the made-up sky")
  }

  expect planned(tab).has("Heron Galaxy")
  if meanwhile == :add_another { expect planned(tab) == ["Heron Galaxy", "Lantern Nebula"] }
}
