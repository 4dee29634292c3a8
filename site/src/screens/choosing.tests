import test_tabs { BrowserTab, css, open_tab, role, wait }
import unicode
import /site/src/january { open_in_january }
import /site/src/opening { open_page }
import /site/src/reading { listed, offered }
import /site/src/samples { catalog_of }

with test_tabs

fn with_no_targets() -> BrowserTab {
  tab = open_tab("/")
  tab.click("Targets")
  tab.click("Clear the list")
  tab
}

fn planned(tab: BrowserTab) -> List<Text> {
  tab.click("Tonight")
  tab.texts(css(".plan strong")).sorted()
}

test "an empty list says what to do, and clearing can be undone" {
  tab = with_no_targets()
  expect planned(tab).is_empty()
  expect tab.is_visible("Your list is empty. Choose something under Targets.")
  tab.click("Undo")
  expect planned(tab).size == 8
}

test "a pasted list is matched loosely, and a name that isn't there is reported" {
  tab = with_no_targets()
  tab.paste("Add targets", "heron galaxy, ThistleSwarm\nM31, Heron Galaxy")
  expect tab.is_visible("This sky has no target called M31.")
  tab.reload()
  expect planned(tab) == ["Heron Galaxy", "Thistle Swarm"]
}

test "a target is added by typing part of its name" {
  tab = with_no_targets()
  tab.type("Add targets", "lantern n")
  tab.click(role(:option, "Lantern Nebula"))
  expect planned(tab) == ["Lantern Nebula"]
}

test "the table adds a target, and takes it off again" {
  tab = with_no_targets()
  tab.type("Search the targets", "Thistle Swarm")
  tab.press("enter")
  tab.click("List Thistle Swarm")
  expect planned(tab) == ["Thistle Swarm"]
  tab.click("Targets")
  tab.type("Search the targets", "Thistle Swarm")
  tab.press("enter")
  tab.click("List Thistle Swarm")
  expect planned(tab).is_empty()
}

test "her own list can be had back after a second press" {
  tab = with_no_targets()
  wait(1m)
  tab.paste("Add targets", "Heron Galaxy,")
  tab.click(each("Clear the list", "Suggest a list for tonight"))
  tab.click("Suggest a list for tonight")
  tab.click("Undo")
  expect planned(tab).has("Heron Galaxy")
}

type Meanwhile = clear | suggest | add_another | switch_sky

test "Undo brings back her list and loses nothing, whatever she did meanwhile" {
  set_time_limit(120s)
  tab = open_page(wanted: ["Heron Galaxy"])
  tab.click("Targets")
  tab.click(each("Clear the list", "Suggest a list for tonight"))
  meanwhile: Meanwhile = each(:switch_sky, :add_another, :clear, :suggest)
  match meanwhile {
    :clear => if not tab.is_disabled("Clear the list") { tab.click("Clear the list") }
    :suggest => tab.click("Suggest a list for tonight")
    :add_another => tab.paste("Add targets", "Lantern Nebula,")
    :switch_sky => {
      for button in ["Paste a catalog", "Try an example", "Use this catalog"] { tab.click(button) }
    }
  }

  if tab.count(css(".toast")) == 2 {
    tab.click(css(".toast:nth-child({each(1, 2)} of .toast) button", text: "Undo"))
  }

  tab.click("Undo")
  if meanwhile == :switch_sky {
    expect planned(tab).size == 4
    tab.click("Targets")
    tab.click("Use the made-up sky")
  }

  expect planned(tab).has("Heron Galaxy")
  if meanwhile == :add_another { expect planned(tab) == ["Heron Galaxy", "Lantern Nebula"] }
}

// She begins with this list, under a sky that has these targets, in this order.
fn among(names: [Text], wanted: List<Text> = []) -> BrowserTab {
  tab = open_in_january(wanted, catalog: catalog_of(names))
  tab.click("Targets")
  tab
}

fn offered_for(tab: BrowserTab, typed: Str) -> List<Text> {
  tab.type("Add targets", typed)
  offered(tab)
}

fn list_after_entering(tab: BrowserTab, typed: Str) -> List<Text> {
  tab.type("Add targets", typed)
  tab.press("enter")
  listed(tab)
}

test "a whole name is offered first, and entering it again changes nothing" {
  tab = among(["M110", "M1"])
  expect offered_for(tab, "M1") == ["M1", "M110"]
  for _ in 0..2 { expect list_after_entering(tab, "M1") == ["M1"] }
  expect planned(tab) == ["M1"]
}

test "a listed name doesn't hide the longer ones that begin with it" {
  tab = among(["M110", "M1"], wanted: ["M1"])
  expect offered_for(tab, "M1") == ["M1 (already listed)", "M110"]
  for key in ["down", "enter"] { tab.press(key) }
  expect planned(tab) == ["M1", "M110"]
}

test "of two names that differ only in capitals or spaces, the very one that she typed is listed" {
  tab = among(["M 1", "m1", "M1"])
  for typed in ["M1", "M1 "] { expect list_after_entering(tab, typed) == ["M1"] }
  expect list_after_entering(tab, "m1") == ["M1", "m1"]
}

test "a comma or a semicolon ends a name that she's typing, unless it's part of one" {
  (typed, expected) = each(
    ("Box, The", "Box, The"),
    ("m1;core", "M1; core"),
    ("Box", "Box"),
    ("Box, M1", "Box + M1"),
    ("M1,Box", "M1 + Box"),
  )
  tab = among(["Box, The", "Box", "M1", "M1; core"])
  expect list_after_entering(tab, typed).join(" + ") == expected
}

test "capitals and spaces don't matter in a whole name, and part of one lists the first match" {
  (typed, expected) = each(("m 1", "M1"), ("M11", "M110"))
  expect list_after_entering(among(["M110", "M1"]), typed) == [expected]
}

const messier_by_right_ascension = [
  110, 31, 32, 103, 33, 74, 76, 34, 77, 45, 79, 38, 1, 42, 43, 36, 78, 37, 35, 41, 50, 47, 46, 93,
  48, 44, 67, 81, 82, 95, 96, 105, 108, 97, 65, 66, 109, 98, 99, 106, 61, 40, 100, 84, 85, 86, 49,
  87, 88, 91, 89, 90, 58, 68, 104, 59, 60, 94, 64, 53, 63, 51, 83, 3, 101, 102, 5, 80, 4, 107, 13,
  12, 10, 62, 19, 92, 9, 14, 6, 7, 23, 20, 8, 21, 24, 16, 18, 17, 28, 69, 25, 22, 70, 26, 11, 57,
  54, 56, 55, 71, 27, 75, 29, 72, 73, 15, 2, 39, 30, 52,
]

test "each of M1 to M11 lists itself, from the whole Messier list" {
  tab = among(messier_by_right_ascension.map(number => "M{number}"))
  for last in 1..=11 {
    expect list_after_entering(tab, "M{last}") == List.filled_by(last, i => "M{i + 1}")
  }
}

// Most of these are part of another, if accents are ignored, as they are in a search.
table Alike | title: Str {
  m1        | "M1"
  m10       | "M10"
  m110      | "M110"
  m13       | "M 13"
  m131      | "M131"
  crab      | "Crab"
  nebula    | "Crab Nebula"
  plain     | "Ecu"
  accented  | "Écu"
}

type Spelling = exact | lower_case | unspaced | padded
type Entries = List<(Alike, Spelling)> where it.size <= 6

test "entering a whole name lists that target and no other, in any catalog" (
  order: List<Alike>,
  entries: Entries,
) {
  set_time_limit(120s)
  tab = among(Set.of(order + Alike.all).into_list().map(target => target.title))
  var expected = List<Text>()
  for (target, spelling) in entries {
    typed: Text = match spelling {
      :exact => target.title
      :lower_case => unicode.lower(target.title)
      :unspaced => target.title.replace(" ", "")
      :padded => " {target.title} "
    }

    if not expected.has(target.title) {
      expect offered_for(tab, typed).first() == target.title
      expected.push(target.title)
    }

    expect list_after_entering(tab, typed) == expected
  }
}
