// The whole sky as a disk, as she'd see it lying on her back with her head to the north. So east is
// on the left. The projection is stereographic, and the true horizon is `edge` from the middle.
import ./earth { Frame }
import ./sphere { Vector, cos, sin }

pub const edge = 1000.0

// As in SVG, x runs to the right and y runs down.
pub data Point { x: F64, y: F64 }

pub fn place(frame: Frame, direction: Vector) -> Point {
  scale = edge / max(1.0 + direction.dot(frame.zenith), 1e-6)
  Point { x: -scale * direction.dot(frame.east), y: -scale * direction.dot(frame.north) }
}

pub fn direction_at(frame: Frame, point: Point) -> Vector {
  (east, north) = (-point.x / edge, -point.y / edge)
  squared = east * east + north * north
  level = frame.east.times(2.0 * east).plus(frame.north.times(2.0 * north))
  level.plus(frame.zenith.times(1.0 - squared)).times(1.0 / (1.0 + squared))
}

pub fn at_bearing(azimuth: F64, altitude: F64) -> Point {
  out = distance_out(altitude)
  Point { x: -out * sin(azimuth), y: -out * cos(azimuth) }
}

// The middle and the radius of the circle that a round patch of sky makes on the disk.
pub fn patch(frame: Frame, center: Vector, radius: F64) -> (Point, F64) {
  (azimuth, altitude) = (frame.azimuth(center), frame.altitude(center))
  (low, high) = (max(altitude - radius, -80.0), min(altitude + radius, 260.0))
  (outer, inner) = (at_bearing(azimuth, low), at_bearing(azimuth, high))
  middle = Point { x: (outer.x + inner.x) / 2.0, y: (outer.y + inner.y) / 2.0 }
  (middle, (distance_out(low) - distance_out(high)) / 2.0)
}

// This is negative for an altitude that goes on past the zenith.
pub fn distance_out(altitude: F64) -> F64 { edge * ((90.0 - altitude) / 2.0).to_radians().tan() }
