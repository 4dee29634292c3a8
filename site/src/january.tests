// The night that most page tests use: 8 January 2027, at latitude 45 and longitude 0. Dusk is at
// 5:46 PM, and dawn at 6:28 AM.
import clock { FakeClock }
import test_tabs { BrowserTab, css }
import ./opening { open_page, settings_with }
import ./reading { center_of }
import ./samples { finder_catalog, forty_five_north, january_minute }

// Far's chain has nine views, and it sets at 9:59 PM. Sinker's has two, and it sets at 8:43 PM.
// Steady is up all night.
pub fn january_sky() -> Text {
  trail = List.filled_by(14, i => ",{42 - 3 * i},2,7").join("\n")
  """
    name,ra,dec,mag,type
    Lead,45,2,2
    West,326,20,2
    North,100,72,2
    {trail}
    Far,0,2,,galaxy
    Sinker,323,20,,galaxy
    Steady,100,75,,galaxy
    """
}

pub fn clock_at(time: Str) -> FakeClock { FakeClock { ms: january_minute(time) * 60_000 } }

pub fn open_in_january(
  wanted: List<Text>,
  stay: Int = 30,
  found: List<Text> = [],
  catalog: Text = january_sky(),
  height_due_south: Int = 10,
  field: F64 = 10.0,
) -> BrowserTab {
  heights = [10, 10, 10, 10, height_due_south, 10, 10, 10]
  open_page(
    settings_with(place: forty_five_north, heights: heights, field: field, stay: stay),
    catalog,
    wanted,
    found,
  )
}

// The same place, with the page's first settings.
pub fn first_settings() -> Text { settings_with(place: forty_five_north) }

// Marks a cloud over the only target that's on the map.
pub fn cloud_the_target(tab: BrowserTab) {
  tab.click("Tonight")
  tab.click("Mark clouds")
  (x, y) = center_of(tab, ".pin circle")
  tab.point_at(css(".sky-map"), x, y)
  tab.pointer_down()
  tab.pointer_up()
}

// These are her settings as the page saved them before it knew of finders.
const saved_before_finders =
  `{"place":{"latitude":45,"longitude":0},"horizon":{"heights":[10,10,10,10,10,10,10,10]},`
    + `"scope":{"field":1,"limit":11,"naked_eye":3},`
    + `"orientation":{"mount":"equatorial","is_mirrored":true,"turn":0},"stay":30}`

pub fn open_before_finders(wanted: Text = "Goal", catalog: Text = finder_catalog()) -> BrowserTab {
  open_page(saved_before_finders, catalog, [wanted])
}

pub fn toggle_finder(tab: BrowserTab) {
  tab.click("Setup")
  tab.click("I have a finder")
  tab.click("Tonight")
}

// She turns her finder on, begins, and sees this many views.
pub fn hop_by_finder(seen: Int, wanted: Text = "Goal") -> BrowserTab {
  tab = open_before_finders(wanted)
  toggle_finder(tab)
  tab.click("Start with {wanted}")
  for _ in 0..seen { tab.click("I see it") }
  tab
}
