import /site/src/samples { at, clear_night, cloud_at, equator, greenwich, is_up_in, midnight }
import /site/src/sky/sphere { toward }

// The claims share these formulas with the code, so only a test would notice a slip in one.
test "a cloud reaches as far as its radius, and a field half as far as its width" {
  conditions = clear_night(0, [cloud_at(10.0, 0.0, 3.0)])
  expect conditions.is_clouded(toward(10.0, 2.99)) and not conditions.is_clouded(toward(10.0, 3.01))
  expect conditions.scope.frames(:eyepiece, toward(0.0, 0.0), toward(0.0, 0.99))
  expect not conditions.scope.frames(:eyepiece, toward(0.0, 0.0), toward(0.0, 1.01))
}

// The almanac's sunset is at 16:09, and it's 7 minutes sooner without refraction or the Sun's
// width.
test "daylight ends as the middle of the Sun sets" {
  expect Conditions(greenwich, Horizon.level(10), Scope {}, at("2027-01-08T16:00")).is_daylight
  expect not Conditions(greenwich, Horizon.level(10), Scope {}, at("2027-01-08T16:05")).is_daylight
}

// A star 50 degrees up as it crosses the meridian is behind this tree for some minutes each side.
test "a target that passes behind a tree doesn't stay up, though it's up at both ends" {
  tree = Horizon { heights: [10, 10, 10, 10, 52, 10, 10, 10] }
  conditions = Conditions(equator, tree, Scope {}, midnight() - 20)
  star = toward(0.0, -40.0)
  expect conditions.is_up(star) and is_up_in(conditions, 40, star)
  expect conditions.stays_up(10, star) and not conditions.stays_up(40, star)
}
