// What Enter does in "Add targets", once a list has been typed or pasted, or while it's empty.
import test_tabs { BrowserTab, css, open_tab, role }
import /site/src/january { open_in_january }

with test_tabs

const field = "Add targets"
const no_m99 = "This sky has no target called M99."

const messier = """
  name,ra,dec,mag,type
  Mirach,17.43,35.62,2.1
  M110,10.09,41.69,8.1,galaxy
  M31,10.68,41.27,3.4,galaxy
  M1,83.63,22.01,8.4,nebula
  M3,205.55,28.38,6.2,globular cluster
  """

// Her list is empty, and she has clicked in the field.
fn in_the_field(catalog: Text = messier) -> BrowserTab {
  tab = open_in_january([], catalog: catalog)
  tab.click("Targets")
  tab.click(field)
  tab
}

fn listed(tab: BrowserTab) -> List<Text> {
  tab.texts(css(".multi-select .chip")).map(chip => chip.replace(" ×", ""))
}

fn listed_after_a_reload(tab: BrowserTab) -> List<Text> {
  tab.reload()
  tab.click("Targets")
  listed(tab)
}

fn offered(tab: BrowserTab) -> List<Text> { tab.texts(css("[role=option]")) }

fn marked(tab: BrowserTab) -> List<Text> { tab.texts(css("[role=option][aria-selected=true]")) }

test "a pasted list is added at once, and Enter adds nothing to it" {
  tab = in_the_field()
  tab.paste(field, each("M1, M3", "M1\nM3"))
  expect listed(tab) == ["M1", "M3"]
  for _ in 0..2 {
    tab.press("enter")
    expect listed(tab) == ["M1", "M3"]
  }

  expect listed_after_a_reload(tab) == ["M1", "M3"]
}

test "Enter adds nothing after a name that she has ended with a comma or a semicolon" {
  tab = in_the_field()
  tab.type(field, each("M1,", "M1;"))
  tab.press("enter")
  expect listed(tab) == ["M1"]
}

test "Enter leaves the notice of a name that the sky lacks" {
  tab = in_the_field()
  tab.paste(field, "M1, M99")
  tab.press("enter")
  expect listed(tab) == ["M1"]
  expect tab.is_visible(no_m99)
}

test "Enter adds nothing if she has typed nothing, or has erased it" {
  tab = in_the_field()
  if each(false, true) {
    tab.type(field, "M1")
    for _ in 0..2 { tab.press("backspace") }
  }

  tab.press("enter")
  expect listed(tab).is_empty()
}

test "an empty field offers targets with none marked, and a click or a tap takes one" {
  tab = in_the_field()
  expect offered(tab) == ["M110", "M31", "M1", "M3"]
  expect marked(tab).is_empty()
  if each(false, true) { tab.tap(role(:option, "M31")) } else { tab.click(role(:option, "M31")) }
  expect listed(tab) == ["M31"]
}

test "the arrow keys go from either end of an empty field's offers, and Enter takes one" {
  (key, first) = each(("down", "M110"), ("up", "M3"))
  tab = in_the_field()
  tab.type(field, "M1,")
  for name in [first, "M31"] {
    tab.press(key)
    expect marked(tab) == [name]
  }

  tab.press("enter")
  expect listed(tab) == ["M1", "M31"]
}

test "Enter still takes a whole name, or part of one, that's in the field" {
  (is_pasted, text, names) =
    each((false, "M1, M3", "M1 M3"), (true, "M1", "M1"), (false, "M11", "M110"))
  tab = in_the_field()
  if is_pasted { tab.paste(field, text) } else { tab.type(field, text) }
  tab.press("enter")
  expect listed(tab).join(" ") == names
}

test "in the made-up sky, the plan has just the rows of the list that she entered" {
  tab = open_tab("/")
  for control in ["Targets", "Clear the list", field] { tab.click(control) }
  if each(true, false) {
    tab.paste(field, "Thistle Swarm, Fern Cluster")
  } else {
    tab.type(field, "Thistle Swarm, Fern Cluster, ")
  }

  tab.press("enter")
  tab.click("Tonight")
  expect tab.texts(css(".plan strong")).sorted() == ["Fern Cluster", "Thistle Swarm"]
}
