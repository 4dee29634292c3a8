import ../samples { at, equator, greenwich }
import ./sphere { toward }

test "a January night at Greenwich runs between the nautical twilights" {
  night = Night(greenwich, at("2027-01-08T13:00"))
  expect (night.span.from - at("2027-01-08T17:31")).abs() <= 2
  expect (night.span.to - at("2027-01-09T06:42")).abs() <= 2
  expect night.darkness == :dark
}

test "it's the same night until dawn, and then the next" {
  night = Night(greenwich, at("2027-01-08T09:00"))
  expect Night(greenwich, night.span.to - 1) == night
  expect Night(greenwich, night.span.to).span.from > at("2027-01-09T17:00")
}

test "the far north has light summer nights, and a winter night that lasts all day" {
  (june, december) = (at("2027-06-21T12:00"), at("2027-12-21T12:00"))
  expect Night(Place { latitude: 60.0, longitude: 10.0 }, june).darkness == :twilight
  expect Night(Place { latitude: 70.0, longitude: 10.0 }, june).darkness == :midnight_sun
  winter = Night(Place { latitude: 89.0, longitude: 10.0 }, december).span
  expect winter.to - winter.from == 1440
}

test "a summer night that's only just dark lasts while the Sun is within 2 degrees of its lowest" {
  night = Night(Place { latitude: 54.5, longitude: 0.0 }, at("2027-06-21T12:00"))
  expect night.span == Span { from: at("2027-06-21T22:40"), to: at("2027-06-22T01:25") }
  expect night.darkness == :dark
}

test "anywhere, the night isn't over yet" (place: Place, now: u32) {
  span = Night(place, now).span
  expect span.from < span.to and now < span.to and span.from <= Int(now) + 1440
}

test "a star that's overhead at dusk on the equator sinks a degree every four minutes" {
  night = Night(equator, at("2027-03-20T12:00"))
  star = Frame(equator, night.span.from).zenith
  spans = night.spans_up(star, Horizon.level(30))
  expect spans == [Span { from: night.span.from, to: night.span.from + 240 }]
}

test "a tree in the south splits a low star's night in two" {
  night = Night(greenwich, at("2027-01-08T13:00"))
  sirius = toward(101.29, -16.72)
  expect night.spans_up(sirius, Horizon.level(5)).size == 1
  expect night.spans_up(sirius, Horizon { heights: [5, 5, 5, 5, 40, 5, 5, 5] }).size == 2
  expect night.spans_up(toward(96.0, -52.7), Horizon.level(0)).is_empty()
}

test "the peak is the highest that a star is at any minute" (place: Place, east: u8, north: i8) {
  night = Night(place, at("2027-01-08T13:00"))
  star = toward(1.41 * F64(east), 0.7 * F64(north))
  var highest = -90.0
  for minute in night.span.from..=night.span.to {
    highest = max(highest, Frame(place, minute).altitude(star))
  }

  expect night.peak_altitude(star).is_near(highest, 0.2)
}
