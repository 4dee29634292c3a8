// Turns a direction in the sky into a spot in a view. This is the only code that mirrors or
// rotates anything.
import /site/src/hopping/conditions { Instrument }
import /site/src/sky/earth { Frame }
import /site/src/sky/sphere { Vector, cos, north_pole, sin }
import ./spot { Offset, Spot, rim }

pub table Mount | label: Str {
  alt_azimuth   | "Alt-azimuth or Dobsonian"
  equatorial    | "Equatorial"
}

pub type Turn = Int where 0 <= it < 360

// A view starts with the zenith at the top, or north on an equatorial mount. It's then mirrored
// from left to right, if at all, and last of all turned clockwise.
pub data Orientation { is_mirrored: Bool = false, turn: Turn = 180 }

pub fn Orientation.turned(self, degrees: Int) -> Orientation {
  Orientation { ..self, turn: (@turn + degrees).floor_mod(360) }
}

// Swaps the left and the right of what's drawn now, however it's turned.
pub fn Orientation.flipped(self) -> Orientation {
  Orientation { is_mirrored: not @is_mirrored, turn: (360 - @turn) % 360 }
}

// Each instrument has a mirroring and a turn of its own, and both ride on one mount.
pub data Orientations {
  mount: Mount = :alt_azimuth,
  eyepiece: Orientation = Orientation {},
  finder: Orientation = Orientation {},
}

pub fn Orientations.of(self, instrument: Instrument) -> edit Orientation {
  if instrument == :finder { @finder } else { @eyepiece }
}

pub type Lens {
  pub readonly mount: Mount,
  pub readonly orientation: Orientation,
  pub readonly center: Vector,
  pub readonly radius: F64,
  // These are the drawing's own axes, as directions in the sky.
  right: Vector,
  up: Vector,
}

pub fn Lens.new(
  center: Vector,
  radius: F64,
  frame: Frame,
  mount: Mount,
  orientation: Orientation,
) -> Lens {
  claim result.mount == mount and result.orientation == orientation

  top = if mount == :equatorial { north_pole } else { frame.zenith }

  // Straight overhead or at the pole no way is up, so any one will do.
  level = center.cross(top).unit() else frame.east
  (right, up) = (level.times(if orientation.is_mirrored { -1.0 } else { 1.0 }), level.cross(center))
  turn = F64(orientation.turn)
  Lens {
    mount,
    orientation,
    center,
    radius,
    right: right.times(cos(turn)).plus(up.times(sin(turn))),
    up: up.times(cos(turn)).plus(right.times(-sin(turn))),
  }
}

// The projection is stereographic, so that a neighboring field is still a circle.
pub fn Lens.place(self, direction: Vector) -> Spot {
  rim_distance = sin(@radius) / (1.0 + cos(@radius))
  scale = F64(rim) / rim_distance / max(1.0 + direction.dot(@center), 1e-9)
  Spot(offset(direction.dot(@right) * scale), offset(-direction.dot(@up) * scale))
}

// How long so many degrees are in the drawing, near its center.
pub fn Lens.length_of(self, degrees: F64) -> F64 { degrees / @radius * F64(rim) }

// The spot on the rim toward which the stars drift when the telescope is left alone.
pub fn Lens.west(self) -> Spot? { @on_rim(@center.cross(north_pole)) }

pub fn Lens.north(self) -> Spot? { @on_rim(@center.cross(north_pole).cross(@center)) }

fn Lens.on_rim(self, sideways: Vector) -> Spot? {
  @place(@center.times(cos(@radius)).plus((try sideways.unit()).times(sin(@radius))))
}

fn offset(distance: F64) -> Offset { distance.round().to_int_clamped(-1_000_000, 1_000_000) }
