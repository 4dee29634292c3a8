import test_tabs { BrowserTab, css, open_tab }
import /site/src/january { clock_at, first_settings, open_in_january }
import /site/src/opening { open_page }
import /site/src/reading { enter, text_of }

with test_tabs

fn open_dialog() -> BrowserTab {
  tab = open_tab("/")
  tab.click("Targets")
  tab.click("Paste a catalog")
  tab
}

test "the example leads across Orion, once the field is wide enough" {
  tab = open_dialog()
  expect tab.is_disabled("Use this catalog")
  tab.click("Try an example")
  tab.click("Use this catalog")
  expect tab.is_visible("Your catalog has 17 stars and 4 targets.")
  tab.click("Tonight")
  expect tab.texts(css(".plan .when")).count(when => when == "No chain") == 2

  tab.click("Setup")
  enter(tab, "Field of view, in degrees", "7")
  tab.click("Tonight")
  expect text_of(tab, ".intro h2") == "4 targets, before they set"
  tab.click("Hop to Orion Nebula")
  expect tab.texts(css(".patterns li")).last() == "Orion Nebula"
}

test "bad lines are listed, and canceling changes nothing" {
  tab = open_dialog()
  tab.paste("Catalog", "name,ra,dec,mag\nA,1,2,3\nB,1,200,3\n{"?\n".repeat(5)}")
  expect text_of(tab, ".report p") == "1 star and 0 targets. It needs at least one of each."
  expect tab.texts(css(".report li"))[0] == "Line 3 is left out: its declination can't be read."
  expect tab.texts(css(".report li"))[4] == "And 2 more."
  expect tab.is_disabled("Use this catalog")
  tab.click("Cancel")
  expect text_of(tab, ".sky-choice > p").starts_with("This sky is made up")
}

test "a new sky ends the hunt, and the catalog is still there after the made-up sky" {
  tab = open_tab("/")
  tab.click("Start with Thistle Swarm")
  tab.click("Targets")
  tab.click("Paste a catalog")
  tab.add_file("orion.csv", "text/csv", orion.bytes)
  tab.type(css("input[type=file]"), "orion.csv")
  tab.click("Use this catalog")
  tab.click("Guide")
  expect tab.is_visible("Ready when you are.")

  tab.click("Targets")
  tab.click("Use the made-up sky")
  tab.reload()
  tab.click("Targets")
  tab.click("Open your catalog")
  expect tab.value("Catalog") == orion
}

test "a catalog that's too large to keep can still be used tonight" {
  tab = open_dialog()
  tab.set_storage_full(true)
  tab.click("Try an example")
  tab.click("Use this catalog")
  expect tab.is_visible("Your catalog has 17 stars and 4 targets.")
}

test "a list that's made just after pasting a catalog is still there after a reload" {
  tab = open_dialog()
  tab.click("Try an example")
  tab.click("Use this catalog")
  tab.click("Clear the list")
  tab.click("List M78")
  tab.reload()
  expect tab.texts(css(".plan strong")) == ["M78"]
}

fn replace_catalog(tab: BrowserTab, text: Str) {
  tab.click("Open your catalog")
  tab.type("Catalog", "")
  tab.paste("Catalog", text)
  tab.click("Use this catalog")
}

test "her list for one catalog is still there after she has used another" {
  set_time_limit(120s)
  tab = open_dialog()
  tab.click("Try an example")
  tab.click("Use this catalog")
  tab.click("Clear the list")
  tab.click("List M78")
  replace_catalog(tab, "name,ra,dec,mag,type\n,83,22,3\nM1,83.6,22,8.4,snr")
  tab.click("List M1")
  replace_catalog(tab, orion)
  tab.click("Tonight")
  expect tab.texts(css(".plan strong")) == ["M78"]
}

const hours_warning = "Every decimal ra is 24 or less, so they may be in hours."

fn paste_sirius(tab: BrowserTab, star: Str, cluster: Str) {
  tab.type("Catalog", "")
  tab.paste(
    "Catalog",
    "name,ra,dec,mag,type\nSirius,{star},-16.716,-1.5\nM41,{cluster},-20.757,,cluster",
  )
}

test "decimals that look like hours get a warning, while they're read as degrees" {
  tab = open_dialog()
  for (star, cluster) in [("101.287", "6.7667"), ("06:45:09", "06:46:00")] {
    paste_sirius(tab, star, cluster)
    expect tab.is_visible("1 star and 1 target.") and not tab.is_visible(hours_warning)
  }

  paste_sirius(tab, "6.7525", "6.7667")
  expect tab.is_visible(hours_warning) and tab.is_enabled("Use this catalog")
  tab.type("Unit of right ascension", "hours")
  expect not tab.is_visible(hours_warning)
}

test "a line that's left out doesn't silence that warning" with Clock = clock_at("18:00") {
  tab = open_page(first_settings())
  for button in ["Targets", "Paste a catalog"] { tab.click(button) }
  tab.paste(
    "Catalog",
    "name,ra,dec,mag,type\nRigel,5.242,-8.2,0.1\nM42,5.588,-5.39,4,nebula\nM42,83.82,-5.39,4,nebula",
  )

  expect tab.texts(css(".report li"))
    == ["Line 4 is left out: there's already a target called M42."]
  expect tab.is_visible(hours_warning)
  tab.type("Unit of right ascension", "hours")
  tab.click("Use this catalog")
  tab.reload()
  expect tab.texts(css(".plan :is(strong, .up small)")) == ["M42", "Sets 3:02 AM"]
}

test "a line with a cell too many is left out, and types that aren't known are pointed out" {
  tab = open_dialog()
  tab.click("Try an example")
  expect tab.texts(css(".report :is(p, li)")) == ["17 stars and 4 targets."]

  slips = """
    name,ra,dec,mag,type
    Rigel,78.63,-8.2,0.1,,
    M42,83,82,-5.39,4,nebula
    M78,86.69,0.08,8.3,nebula
    Alnitak,85.19,-1.94,1.8,Double star
    Alnilam,84.05,-1.2,1.7,B0Ia
    """

  tab.type("Catalog", "")
  tab.paste("Catalog", slips)
  expect tab.texts(css(".report :is(p, li)")) == [
    "1 star and 3 targets.",
    `2 were taken for targets though their types aren't known. The first such type is "Double star".`,
    "Line 3 is left out: it has more cells than the first line.",
  ]
}

test "RAdeg is in degrees, even after a catalog in hours" with Clock = clock_at("20:00") {
  tab = open_page(first_settings())
  for button in ["Targets", "Paste a catalog"] { tab.click(button) }
  paste_sirius(tab, "6.7525", "6.7667")
  tab.type("Unit of right ascension", "hours")
  for button in ["Use this catalog", "Open your catalog"] { tab.click(button) }
  tab.type("Catalog", "")
  tab.paste(
    "Catalog",
    "name,RAdeg,DEdeg,mag,type\nMirach,17.43,35.62,2.1\nM31,10.68,41.27,3.4,galaxy",
  )
  if each(false, true) { tab.type("Unit of right ascension", "degrees") }
  expect not tab.is_visible(hours_warning)
  for button in ["Use this catalog", "Tonight"] { tab.click(button) }
  expect tab.texts(css(".plan :is(strong, .up small)")) == ["M31", "Sets 1:43 AM"]
}

test "a catalog that was saved with such lines still opens, and says what it has lost" {
  saved = "name,ra,dec,mag,type\nRigel,78.63,-8.2,0.1,,note\nBlip,1,2,3,Quasar"
  tab = open_in_january(["Blip"], catalog: saved)
  for button in ["Targets", "Open your catalog"] { tab.click(button) }
  expect tab.texts(css(".report :is(p, li)")) == [
    "0 stars and 1 target. It needs at least one of each.",
    `1 was taken for a target though its type, "Quasar", isn't known.`,
    "Line 2 is left out: it has more cells than the first line.",
  ]
}
