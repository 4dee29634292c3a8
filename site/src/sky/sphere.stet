// Directions in the sky, as vectors of length 1. Every angle in this program is in degrees.

// The z axis points to the north celestial pole, and the x axis to right ascension 0.
pub data Vector { x: F64, y: F64, z: F64 }

pub const north_pole = Vector { x: 0.0, y: 0.0, z: 1.0 }

pub fn sin(degrees: F64) -> F64 { degrees.to_radians().sin() }
pub fn cos(degrees: F64) -> F64 { degrees.to_radians().cos() }

// Rounding can leave a sine just over 1, which has no angle.
pub fn asin(sine: F64) -> F64 { sine.clamp(-1.0, 1.0).asin().to_degrees() }

pub fn toward(right_ascension: F64, declination: F64) -> Vector {
  across = cos(declination)
  Vector { x: across * cos(right_ascension), y: across * sin(right_ascension), z: sin(declination) }
}

pub fn Vector.right_ascension(self) -> F64 { @y.atan2(@x).to_degrees().floor_mod(360.0) }
pub fn Vector.declination(self) -> F64 { asin(@z) }

pub fn Vector.dot(self, other: Vector) -> F64 { @x * other.x + @y * other.y + @z * other.z }

pub fn Vector.cross(self, other: Vector) -> Vector {
  Vector {
    x: @y * other.z - @z * other.y,
    y: @z * other.x - @x * other.z,
    z: @x * other.y - @y * other.x,
  }
}

pub fn Vector.times(self, factor: F64) -> Vector {
  Vector { x: @x * factor, y: @y * factor, z: @z * factor }
}

pub fn Vector.plus(self, other: Vector) -> Vector {
  Vector { x: @x + other.x, y: @y + other.y, z: @z + other.z }
}

pub fn Vector.length(self) -> F64 { @dot(self).sqrt() }

// This is none for a vector that's too short to point anywhere.
pub fn Vector.unit(self) -> Vector? {
  length = @length()
  if length < 1e-9 { return none }
  @times(1.0 / length)
}

pub fn Vector.degrees_to(self, other: Vector) -> F64 {
  @cross(other).length().atan2(@dot(other)).to_degrees()
}

pub fn Vector.is_within(self, radius: F64, center: Vector) -> Bool { @dot(center) >= cos(radius) }
