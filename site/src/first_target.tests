// The worked example in README.md, step by step. If one changes, so must the other.
import clock { FakeClock }
import test_tabs { css, open_tab }
import ./reading { enter, text_of }
import ./samples { at }

const near_the_pole = """
  name,ra,dec,mag,type
  Polaris,02:31:49,+89:15:51,2.0
  2 UMi,01:08:45,+86:15:25,4.2
  NGC 188,00:47:28,+85:15:18,8.1,open cluster
  """

fn follow_the_example() {
  tab = open_tab("/")
  tab.click("Setup")
  for (field, text) in [
    ("Latitude", "45"),
    ("Longitude", "0"),
    ("Field of view, in degrees", "8"),
  ] {
    enter(tab, field, text)
  }

  tab.type("Mount", "equatorial")
  for button in ["Binoculars", "Targets", "Paste a catalog"] { tab.click(button) }
  tab.paste("Catalog", near_the_pole)
  for button in ["Use this catalog", "Tonight", "Start with NGC 188"] { tab.click(button) }
  expect text_of(tab, ".directions h2") is "Face north, and look 44 degrees up."
    | "Face north, and look 45 degrees up." | "Face north, and look 46 degrees up."
  expect tab.texts(css(".detail"))[0] == "Aim the telescope at Polaris, a star of magnitude 2.0."

  tab.click("I see it")
  expect text_of(tab, ".directions h2") == "Move toward 5 o'clock, half a field."
  tab.click("Found it")
  expect tab.is_visible("You found NGC 188.")
}

// On 9 January, 06:27 is the last minute before dawn.
fn any_time() -> FakeClock {
  (month, time) = (each(1, 3, 6, 9), each("00:00", "06:27", "12:00", "21:00"))
  FakeClock { ms: at("2027-{month.zero_pad(2)}-09T{time}") * 60_000 }
}

test "the worked example runs as shown, in any season, by day or by night"
    with test_tabs, Clock = any_time() {
  set_time_limit(120s)
  follow_the_example()
}
