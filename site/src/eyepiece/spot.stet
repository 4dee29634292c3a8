// A point in a drawing, together with the hour that the directions call it by. A drawing uses its
// x and y and a sentence uses its hour, and the claims here are why they can't disagree.

// The eyepiece's rim is this far from the center.
pub const rim = 1000

pub type Offset = Int where -1_000_000 <= it <= 1_000_000
pub type Hour = Int where 1 <= it <= 12

// As in SVG, x runs to the right and y runs down.
pub type Spot { pub readonly x: Offset, pub readonly y: Offset, pub readonly hour: Hour }
  claim every other in 1..=12 { alignment(other, @x, @y) <= alignment(@hour, @x, @y) }

pub fn Spot.new(x: Offset, y: Offset) -> Spot {
  claim result.x == x and result.y == y

  var nearest: Hour = 1
  for hour in 2..=12 {
    // `nearest` is the best of the hours so far.
    invariant every other in 1..hour { alignment(other, x, y) <= alignment(nearest, x, y) }

    if alignment(hour, x, y) > alignment(nearest, x, y) { nearest = hour }
  }

  Spot { x, y, hour: nearest }
}

// This is 1 on the rim.
pub fn Spot.distance(self) -> F64 { F64(@x).hypot(F64(@y)) / F64(rim) }

// A spot in the center has no hour that she could go by.
pub fn Spot.is_central(self) -> Bool { @distance() < 0.03 }

// Where each hour is on the rim.
pub table numeral(hour: Hour) -> (Int, Int) {
  1  => (500, -866)
  2  => (866, -500)
  3  => (1000, 0)
  4  => (866, 500)
  5  => (500, 866)
  6  => (0, 1000)
  7  => (-500, 866)
  8  => (-866, 500)
  9  => (-1000, 0)
  10 => (-866, -500)
  11 => (-500, -866)
  12 => (0, -1000)
}

// How far a point lies toward an hour.
fn alignment(hour: Hour, x: Offset, y: Offset) -> Int {
  (across, down) = numeral(hour)
  across * x + down * y
}

// The harm would be words that send her one way while the drawing points the other.
pub proof fn words_and_drawing_take_the_same_side(spot: Spot) {
  require spot.x != 0 or spot.y != 0
  claim if 1 <= spot.hour <= 5 { spot.x > 0 }
  claim if 7 <= spot.hour <= 11 { spot.x < 0 }
  claim if 4 <= spot.hour <= 8 { spot.y > 0 }
  claim if spot.hour >= 10 or spot.hour <= 2 { spot.y < 0 }
}
