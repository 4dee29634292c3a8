import ../samples { greenwich }
import ./sphere { toward }

fn is_at(point: Point, x: F64, y: F64) -> Bool { (point.x - x).hypot(point.y - y) < 0.01 }

test "north is at the top, east is on the left, and the zenith is in the middle" (minute: u32) {
  frame = Frame(greenwich, minute)
  expect is_at(place(frame, frame.north), 0.0, -1000.0)
  expect is_at(place(frame, frame.east), -1000.0, 0.0)
  expect is_at(place(frame, frame.zenith), 0.0, 0.0)
}

test "a star's point agrees with its bearing, and leads back to the star" (minute: u32) {
  (frame, star) = (Frame(greenwich, minute), toward(100.0, 45.0))
  point = place(frame, star)
  expect is_at(at_bearing(frame.azimuth(star), frame.altitude(star)), point.x, point.y)
  expect direction_at(frame, point).degrees_to(star) < 1e-6
}

test "the edge of a patch is on its circle" (minute: u32) {
  frame = Frame(greenwich, minute)
  (middle, radius) = patch(frame, toward(100.0, 45.0), 12.0)
  point = place(frame, toward(100.0, 57.0))
  expect (point.x - middle.x).hypot(point.y - middle.y).is_near(radius, 0.01)
}
