import /site/src/samples { clear_night }
import /site/src/sky/sphere { toward }

fn lens(mount: Mount, orientation: Orientation, center: Vector = toward(0.0, -40.0)) -> Lens {
  Lens(center, 1.0, clear_night().frame, mount, orientation)
}

// She's facing south, so the zenith and north are both up, and west is on her right.
fn hours_of_north_and_west(is_mirrored: Bool, turn: Turn) -> (Int, Int) {
  looking = lens(:alt_azimuth, Orientation { is_mirrored, turn })
  (north, west) = (looking.place(toward(0.0, -39.5)), looking.place(toward(-0.5, -40.0)))
  expect looking.north()?.hour == north.hour and looking.west()?.hour == west.hour
  (north.hour, west.hour)
}

test "each kind of telescope has north and west where its owner expects them" {
  expect hours_of_north_and_west(false, 0) == (12, 3)
  expect hours_of_north_and_west(false, 180) == (6, 9)
  expect hours_of_north_and_west(true, 0) == (12, 9)
  expect hours_of_north_and_west(false, 60) == (2, 5)
  expect hours_of_north_and_west(true, 60) == (2, 11)
}

test "a rising field lies on its side, unless the mount is equatorial" {
  rising = toward(70.0, 0.0)
  expect lens(:alt_azimuth, Orientation { turn: 0 }, rising).north()?.hour == 9
  expect lens(:equatorial, Orientation { turn: 0 }, rising).north()?.hour == 12
}

test "the edge of the field is on the rim, even overhead and at the pole" (
  mount: Mount,
  orientation: Orientation,
) {
  overhead = clear_night().frame.zenith
  edge = toward(overhead.right_ascension(), 1.0)
  expect lens(mount, orientation, overhead).place(edge).distance().is_near(1.0, 0.002)
  expect lens(mount, orientation, north_pole)
    .place(toward(77.0, 89.0))
    .distance()
    .is_near(1.0, 0.002)
}

test "flipping swaps left and right, however the view is turned" (
  mount: Mount,
  orientation: Orientation,
) {
  star = toward(0.4, -39.3)
  (before, after) =
    (lens(mount, orientation).place(star), lens(mount, orientation.flipped()).place(star))
  expect (before.x + after.x).abs() <= 1 and (before.y - after.y).abs() <= 1
}

test "any orientation is the upright view, mirrored and then turned clockwise" (
  mount: Mount,
  orientation: Orientation,
  east: i8,
  north: i8,
) {
  star = toward(F64(east) / 128.0, F64(north) / 128.0 - 40.0)
  upright = lens(mount, Orientation { turn: 0 }).place(star)
  (x, y) = (F64(if orientation.is_mirrored { -upright.x } else { upright.x }), F64(upright.y))
  (turn, spot) = (F64(orientation.turn).to_radians(), lens(mount, orientation).place(star))
  expect F64(spot.x).is_near(x * turn.cos() - y * turn.sin(), 1.5)
  expect F64(spot.y).is_near(x * turn.sin() + y * turn.cos(), 1.5)
}
