// Helps page tests to work the page and read its drawings back, with arithmetic of their own.
import test_tabs { BrowserTab, css }

pub fn text_of(tab: BrowserTab, selector: Str) -> Text { tab.texts(css(selector)).join(" ") }

// The line above the directions, such as "Goal · Hop 1 of 3".
pub fn eyebrow(tab: BrowserTab) -> Text { text_of(tab, ".directions .eyebrow") }

pub fn directions_shown(tab: BrowserTab) -> Text { text_of(tab, ".directions :is(h2, .detail)") }

// Her list, as the field under Targets shows it.
pub fn listed(tab: BrowserTab) -> List<Text> {
  tab.texts(css(".multi-select .chip")).map(chip => chip.replace(" ×", ""))
}

pub fn offered(tab: BrowserTab) -> List<Text> { tab.texts(css("[role=listbox] [role=option]")) }

pub fn number(tab: BrowserTab, selector: Str, attribute: Str) -> F64 {
  tab.attribute(css(selector), attribute)?.to_float() else panic("{selector} has no {attribute}")
}

pub fn center_of(tab: BrowserTab, circle: Str) -> (F64, F64) {
  (number(tab, circle, "cx"), number(tab, circle, "cy"))
}

pub fn arrow_tip(tab: BrowserTab) -> (F64, F64) {
  (number(tab, ".pointer line", "x2"), number(tab, ".pointer line", "y2"))
}

pub fn corners_of(tab: BrowserTab, polyline: Str) -> List<(F64, F64)> {
  points = tab.attribute(css(polyline), "points") else ""
  points.words().list().filter_map(point => {
    (x, y) = point.cut(',')
    (try x.to_float(), try (try y).to_float())
  })
}

pub fn hour_of(point: (F64, F64)) -> Int {
  hour = (point.0.atan2(-point.1).to_degrees() / 30.0).round().to_int_clamped().floor_mod(12)
  if hour == 0 { 12 } else { hour }
}

// The whole numbers in a sentence, in order.
pub fn numbers_in(text: Str) -> List<Int> {
  text.replace(",", "").words().list().filter_map(word => word.to_int())
}

pub fn enter(tab: BrowserTab, field: Str, text: Str) {
  tab.type(field, text)
  tab.press("tab")
}

pub fn finish_hunt(tab: BrowserTab) {
  while not tab.is_visible("Found it") { tab.click("I see it") }
  tab.click("Found it")
}

// A line is 20 pixels high. The time mustn't crowd the title, or push anything out of the window.
pub fn expect_the_time_on_one_line(tab: BrowserTab) {
  time = tab.bounding_box(css("[role=timer]"))
  expect time.height < 25.0 and not time.overlaps(tab.bounding_box(css("h1")))
  expect not tab.overflows_horizontally(css("h1")) and not tab.overflows_horizontally(css("html"))
}
