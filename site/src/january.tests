// The owner's worked night: 8 January 2027, at latitude 45 and longitude 0. Dusk is at 5:46 PM, and
// dawn at 6:28 AM. Far's chain has nine views, and it sets at 9:59 PM. Sinker's has two, and it
// sets at 8:43 PM. Steady is up all night.
import clock { FakeClock }
import json
import test_tabs { BrowserTab, css, open_blank_tab }
import ./reading { center_of }
import ./samples { at }

pub fn january_sky() -> Text {
  trail = List.filled_by(14, i => ",{42 - 3 * i},2,7").join("\n")
  """
    name,ra,dec,mag,type
    Lead,45,2,2
    West,326,20,2
    North,100,72,2
    {trail}
    Far,0,2,,galaxy
    Sinker,323,20,,galaxy
    Steady,100,75,,galaxy
    """
}

// Takes a time in UTC, such as "20:00". One before noon is on the next morning.
pub fn clock_at(time: Str) -> FakeClock {
  day = if time < "12:00" { 9 } else { 8 }
  FakeClock { ms: at("2027-01-0{day}T{time}") * 60_000 }
}

pub fn open_in_january(
  wanted: List<Text>,
  stay: Int = 30,
  found: List<Text> = [],
  catalog: Text = january_sky(),
  height_due_south: Int = 10,
) -> BrowserTab {
  settings = json.fill(
    `{"place":{"latitude":45,"longitude":0},"scope":{"field":10},"stay":?,"horizon":{"heights":?}}`,
    stay,
    [10, 10, 10, 10, height_due_south, 10, 10, 10],
  )

  tab = open_blank_tab()
  tab.store(:local, "settings", settings)
  tab.store(:local, "catalog", json.fill(`{"text":?,"is_in_use":true}`, catalog))
  tab.store(:local, "logbook", json.fill(`{"wanted":?,"found":?}`, wanted, found))
  tab.visit("/")
  tab
}

// Marks a cloud over the only target that's on the map.
pub fn cloud_the_target(tab: BrowserTab) {
  tab.click("Tonight")
  tab.click("Mark clouds")
  (x, y) = center_of(tab, ".pin circle")
  tab.point_at(css(".sky-map"), x, y)
  tab.pointer_down()
  tab.pointer_up()
}
