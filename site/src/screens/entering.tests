// What Enter does in "Add targets", once a list has been typed or pasted, or while it's empty.
import random
import test_tabs { BrowserTab, css, open_tab, role }
import /site/src/january { open_in_january }
import /site/src/reading { listed, offered }
import /site/src/samples { catalog_of }

with test_tabs

const field = "Add targets"
const no_m99 = "This sky has no target called M99."

const messier = """
  name,ra,dec,mag,type
  Mirach,17.43,35.62,2.1
  M110,10.09,41.69,8.1,galaxy
  M31,10.68,41.27,3.4,galaxy
  M1,83.63,22.01,8.4,nebula
  M3,205.55,28.38,6.2,globular cluster
  """

// Her list is empty, and she has clicked in the field.
fn in_the_field(catalog: Text = messier) -> BrowserTab {
  tab = open_in_january([], catalog: catalog)
  tab.click("Targets")
  tab.click(field)
  tab
}

fn listed_after_a_reload(tab: BrowserTab) -> List<Text> {
  tab.reload()
  tab.click("Targets")
  listed(tab)
}

fn marked(tab: BrowserTab) -> List<Text> { tab.texts(css("[role=option][aria-selected=true]")) }

test "a pasted list is added at once, and Enter adds nothing to it" {
  tab = in_the_field()
  tab.paste(field, each("M1, M3", "M1\nM3"))
  expect listed(tab) == ["M1", "M3"]
  for _ in 0..2 {
    tab.press("enter")
    expect listed(tab) == ["M1", "M3"]
  }

  expect listed_after_a_reload(tab) == ["M1", "M3"]
}

test "Enter adds nothing after a name that she has ended with a comma or a semicolon" {
  tab = in_the_field()
  tab.type(field, each("M1,", "M1;"))
  tab.press("enter")
  expect listed(tab) == ["M1"]
}

test "Enter leaves the notice of a name that the sky lacks" {
  tab = in_the_field()
  tab.paste(field, "M1, M99")
  tab.press("enter")
  expect listed(tab) == ["M1"]
  expect tab.is_visible(no_m99)
}

test "the offers that stay open after a pasted list don't cover that notice" {
  tab = in_the_field()
  tab.paste(field, "M1, M99")
  notice = tab.bounding_box(css(".news", text: no_m99))
  expect tab.bounding_box(role(:option, "M110")).y >= notice.y + notice.height
}

test "Enter adds nothing if she has typed nothing, or has erased it" {
  tab = in_the_field()
  if each(false, true) {
    tab.type(field, "M1")
    for _ in 0..2 { tab.press("backspace") }
  }

  tab.press("enter")
  expect listed(tab).is_empty()
}

test "an empty field offers targets with none marked, and a click or a tap takes one" {
  tab = in_the_field()
  expect offered(tab) == ["M110", "M31", "M1", "M3"]
  expect marked(tab).is_empty()
  if each(false, true) { tab.tap(role(:option, "M31")) } else { tab.click(role(:option, "M31")) }
  expect listed(tab) == ["M31"]
}

test "an empty field's offers stay where they are when she marks one" {
  tab = in_the_field()
  unmarked = tab.bounding_box(css("[role=listbox]"))
  tab.press("down")
  expect tab.bounding_box(css("[role=listbox]")) == unmarked
}

test "the arrow keys go from either end of an empty field's offers, and Enter takes one" {
  (key, first) = each(("down", "M110"), ("up", "M3"))
  tab = in_the_field()
  tab.type(field, "M1,")
  for name in [first, "M31"] {
    tab.press(key)
    expect marked(tab) == [name]
  }

  tab.press("enter")
  expect listed(tab) == ["M1", "M31"]
}

test "Enter still takes a whole name, or part of one, that's in the field" {
  (is_pasted, text, names) =
    each((false, "M1, M3", "M1 M3"), (true, "M1", "M1"), (false, "M11", "M110"))
  tab = in_the_field()
  if is_pasted { tab.paste(field, text) } else { tab.type(field, text) }
  tab.press("enter")
  expect listed(tab).join(" ") == names
}

test "in the made-up sky, the plan has just the rows of the list that she entered" {
  tab = open_tab("/")
  for control in ["Targets", "Clear the list", field] { tab.click(control) }
  if each(true, false) {
    tab.paste(field, "Thistle Swarm, Fern Cluster")
  } else {
    tab.type(field, "Thistle Swarm, Fern Cluster, ")
  }

  tab.press("enter")
  tab.click("Tonight")
  expect tab.texts(css(".plan strong")).sorted() == ["Fern Cluster", "Thistle Swarm"]
}

// Some are part of another, and some have a space, as a field that looks empty may.
table Target | title: Str {
  m110       | "M110"
  m1         | "M1"
  m3         | "M3"
  crab       | "Crab Nebula"
  owl        | "Owl Nebula"
  heron      | "Heron Galaxy"
}

table Separator | text: Str {
  comma         | ","
  spaced        | ", "
  semicolon     | ";"
}

// One name or two, perhaps with a separator after the last as well.
data Written { first: Target, second: Target?, separator: Separator, is_ended: Bool }

fn Written.names(self) -> List<Text> {
  [some(@first), @second].filter_map(target => target.map(it => Text(it.title)))
}

fn Written.text(self) -> Text {
  @names().join(@separator.text) + (if @is_ended { @separator.text } else { "" })
}

// Each of these leaves the field empty.
type Deed =
  | type_list(Written)
  | paste_list(Written)
  | paste_unknown
  | type_and_erase(Target)
  | erase_last_listed
  | steer(is_up: Bool)
  | click_offer
  | click_field
  | escape
  | leave_and_return
  | enter

fn any_deed(edit rng: random.Rng) -> Deed {
  written = Written {
    first: Target.all[rng.below(Target.all.size)],
    second: Target.all.get(rng.below(2 * Target.all.size)),
    separator: Separator.all[rng.below(Separator.all.size)],
    is_ended: rng.below(2) == 0,
  }

  match rng.below(13) {
    0 => :type_list(written)
    1 => :paste_list(written)
    2 => :paste_unknown
    3 => :type_and_erase(written.first)
    4 => :erase_last_listed
    5 | 6 | 7 => :steer(rng.below(2) == 0)
    8 => :click_offer
    9 => :click_field
    10 => :escape
    11 => :leave_and_return
    else => :enter
  }
}

// `names` are those that she has named or picked, in order.
type Lister { tab: BrowserTab, names: List<Text> = [], has_steered: Bool = false }

fn Lister.add(edit self, names: [Text]) {
  @names = Set.of(@names + names).into_list()
  @has_steered = false
}

fn Lister.expect_enter_to_change_nothing(self) {
  expect marked(@tab).is_empty()
  expect @tab.attribute(field, "aria-activedescendant") is none
  before = (@tab.screen(), @tab.stored(:local, "logbook"))
  @tab.press("enter")
  expect (@tab.screen(), @tab.stored(:local, "logbook")) == before
}

fn Lister.perform(edit self, deed: Deed) {
  match deed {
    :type_list(written) => {
      @tab.type(field, written.text())
      @tab.press("enter")
      @add(written.names())
    }
    :paste_list(written) => {
      @tab.paste(field, written.text())
      @tab.press("enter")
      @add(written.names())
    }
    :paste_unknown => {
      @tab.paste(field, "M99,")
      expect @tab.is_visible(no_m99)
      @add([])
    }
    :type_and_erase(target) => {
      @tab.type(field, target.title)
      @tab.press("down")
      for _ in 0..target.title.size { @tab.press("backspace") }
      @add([])
    }
    :erase_last_listed => {
      last = copy (@names.last() else return)
      @tab.type(field, "")
      @tab.press("backspace")
      expect @tab.value(field) == last
      @tab.type(field, "")
      @expect_enter_to_change_nothing()
      for _ in 0..2 { @tab.press("escape") }
      @add([])
    }
    :steer(is_up) => {
      @tab.press(if is_up { "up" } else { "down" })
      expect marked(@tab).size == min(1, Target.all.size - @names.size)
      @has_steered = true
    }
    :click_offer => {
      name = copy (offered(@tab).last() else return)
      @tab.click(role(:option, name))
      @add([name])
    }
    :click_field => {
      @tab.click(field)
      expect offered(@tab).size == Target.all.size - @names.size
    }
    :escape => @tab.press("escape")
    :leave_and_return => for key in ["tab", "shift+tab"] { @tab.press(key) }
    :enter => {
      picked = marked(@tab)
      @tab.press("enter")
      if not picked.is_empty() { @add(picked) }
    }
  }
}

test "her list has just the targets that she named or picked, however the field was emptied" {
  set_time_limit(120s)
  var rng = random.new(each(0..16))
  var lister = Lister { tab: in_the_field(catalog_of(Target.all.map(target => target.title))) }
  for _ in 0..16 {
    lister.perform(any_deed(edit rng))
    expect lister.tab.value(field).is_blank()
    if not lister.has_steered { lister.expect_enter_to_change_nothing() }
    expect listed(lister.tab) == lister.names
  }

  expect listed_after_a_reload(lister.tab) == lister.names
}

const divided_names: List<Text> = ["Box, The", "Box", "M1; core", "M1, M31", "M1", "M3"]

test "a name with a comma in it is told from a name with a comma after it" {
  (typed, names) = each(
    ("Box,", "Box"),
    ("Box, The, M3", "Box, The + M3"),
    ("M1, M3", "M1 + M3"),
    ("Box, T", "Box, The"),
  )

  tab = in_the_field(catalog_of(divided_names))
  tab.type(field, typed)
  tab.press("enter")
  expect listed(tab).join(" + ") == names
}

test "any list of whole names that she types is listed, whatever is in the names" {
  set_time_limit(120s)
  (first, separator) = (divided_names[each(0..divided_names.size)], each(", ", ";"))
  tab = in_the_field(catalog_of(divided_names))
  var lists: List<List<Text>> = [[first]]
  for second in divided_names { lists.push([first, second]) }
  for names in lists {
    for ending in ["", separator] {
      tab.type(field, names.join(separator) + ending)
      tab.press("enter")
      expect listed(tab) == Set.of(names).into_list()
      for name in Set.of(names) { tab.click("Remove: {name}") }
    }
  }
}

const with_a_box: List<Text> = ["M110", "M1", "Box, The"]

test "a name that the sky lacks is offered with one that has a comma, and is then reported" {
  tab = in_the_field(catalog_of(with_a_box))
  tab.type(field, "Box, The, M99")
  expect offered(tab) == ["Box, The + M99"]
  tab.press("enter")
  expect listed(tab) == ["Box, The"] and tab.is_visible(no_m99)
}

test "part of a name after a comma and a space is reported as unknown" {
  tab = in_the_field(catalog_of(with_a_box))
  tab.type(field, "M1, M11")
  tab.press("enter")
  expect listed(tab) == ["M1"] and tab.is_visible("This sky has no target called M11.")
}

test "a listed name that she has erased outlasts Enter, and goes when she leaves the field" {
  tab = in_the_field(catalog_of(with_a_box))
  tab.paste(field, "M110, M1")
  tab.press("backspace")
  expect tab.value(field) == "M1"
  for key in ["backspace", "backspace", "enter"] { tab.press(key) }
  has_left = each(false, true)
  if has_left { tab.press("tab") }
  expect listed(open_targets_in_another_tab()).join(" ")
    == if has_left { "M110" } else { "M110 M1" }
}

// It shows what's saved, and unlike a reload, it leaves her in the field.
fn open_targets_in_another_tab() -> BrowserTab {
  tab = open_tab("/")
  tab.click("Targets")
  tab
}
