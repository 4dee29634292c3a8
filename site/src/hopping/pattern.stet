// Picks out the figure that a view's brightest stars make, and names it.
import /site/src/sky/bodies { Star }
import /site/src/sky/sky { Sky }
import /site/src/sky/sphere { Vector }
import ./chain { Aim, Hop }
import ./conditions { Conditions, Instrument, Scope }

pub table Shape  | label: Str {
  empty          | "empty field"
  lone           | "lone star"
  pair           | "pair"
  line           | "line of three"
  arc            | "shallow arc"
  dart           | "narrow dart"
  right_triangle | "right triangle"
  even_triangle  | "even triangle"
  triangle       | "lopsided triangle"
  box            | "box"
  kite           | "kite"
}

// Stars on the very rim are easy to miss, so only those this close to the center are relied on.
pub fn reach(scope: Scope, instrument: Instrument) -> F64 {
  0.85 * scope.optics(instrument).radius()
}

// The view that's aimed like this, with the best pattern that it shows.
pub fn compose(
  sky: Sky,
  conditions: Conditions,
  instrument: Instrument,
  aim: Aim,
  link: Star?,
) -> Hop {
  var hop = Hop { aim, companions: [], link, instrument }
  optics = conditions.scope.optics(instrument)
  for star in sky.brightest(hop.center(), reach(conditions.scope, instrument), optics.limit, 24) {
    // Two stars that nearly touch would read as one corner.
    is_apart = hop.figure().all(other => not star.at.is_within(optics.field / 12.0, other.at))
    if not is_apart or not conditions.shows(instrument, star) { continue }
    hop.companions.push(star)
    if hop.figure().size == 4 { break }
  }

  if hop.figure().size == 4 and four_sided(hop.figure()) is none { _ = hop.companions.pop() }
  hop
}

pub fn shape(stars: [Star]) -> Shape {
  match stars.size {
    0 => :empty
    1 => :lone
    2 => :pair
    else => four_sided(stars) else three_sided(stars[0].at, stars[1].at, stars[2].at)
  }
}

// The stars in the order that a pencil would join them. A line or an arc is left open.
pub fn outline(stars: [Star]) -> List<Star> {
  if stars.size < 3 { return stars }
  var ring = round_the_edge(stars)
  if shape(stars) is :line | :arc {
    angles = corners(ring)
    if angles[0] > 90.0 { ring.swap(0, 1) } else if angles[2] > 90.0 { ring.swap(1, 2) }
    return ring
  }

  ring + [ring[0]]
}

fn three_sided(a: Vector, b: Vector, c: Vector) -> Shape {
  angles = [angle_at(a, b, c), angle_at(b, a, c), angle_at(c, a, b)].sorted()
  (least, most) = (angles[0], angles[2])
  if most > 165.0 { return :line }
  if most > 130.0 { return :arc }
  if least < 24.0 and most < 110.0 { return :dart }
  if (most - 90.0).abs() < 8.0 { return :right_triangle }
  if least > 48.0 { :even_triangle } else { :triangle }
}

// Four stars only catch the eye if they make a plump figure with no dent in it.
fn four_sided(stars: [Star]) -> Shape? {
  if stars.size != 4 { return none }
  angles = corners(round_the_edge(stars))
  if angles.sum() < 358.0 or angles.any(angle => angle < 45.0 or angle > 145.0) { return none }
  if angles.all(angle => (angle - 90.0).abs() < 20.0) { :box } else { :kite }
}

// The shortest way round a figure never crosses itself.
fn round_the_edge(stars: [Star]) -> List<Star> {
  [a, b, c, d] = stars else return stars
  rings: List<List<Star>> = [[a, b, c, d], [a, b, d, c], [a, c, b, d]]
  rings.min_by(perimeter) else panic("there are three")
}

fn perimeter(ring: List<Star>) -> F64 {
  List.filled_by(ring.size, i => ring[i].at.degrees_to(ring[(i + 1) % ring.size].at)).sum()
}

fn corners(ring: [Star]) -> List<F64> {
  size = ring.size
  List.filled_by(
    size,
    i => angle_at(ring[i].at, ring[(i + 1) % size].at, ring[(i + size - 1) % size].at),
  )
}

fn angle_at(corner: Vector, one: Vector, other: Vector) -> F64 {
  corner.cross(one).degrees_to(corner.cross(other))
}
