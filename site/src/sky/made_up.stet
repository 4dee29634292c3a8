// Invents a sky that has about as many stars of each brightness as the real one, and a Milky Way.
import random { Rng }
import ./bodies { Kind, Star, Target }
import ./cells { Cell }
import ./names
import ./sphere { Vector, asin, sin, toward }

// The stars down to this magnitude are made at once, since the map of the whole sky shows them.
pub const listed_limit = 6.0

const listed_count = 5000
const target_count = 120

// Each magnitude has this many times as many stars as the one before.
const growth = 2.9
const log_growth = growth.ln()

const square_degrees = 41253.0
const galactic_pole = toward(188.0, 24.0)

pub fn bright_stars(seed: Int) -> List<Star> {
  var rng = random.stream(seed, 0)
  List.filled_by(listed_count, rank => Star {
    id: rank,
    at: anywhere(edit rng),
    magnitude: magnitude_at(F64(rank + 1) / F64(listed_count)),
    name: if rank < names.star_count { names.star(rank) } else { "" },
  })
}

// The part of the sky between two sines of declination.
pub data Band { low: F64 = -1.0, high: F64 = 1.0 }

// A cell always has the same stars in the same order, so a deeper limit only adds to them. Placing
// a star is most of the work, so those outside `band` are passed over.
pub fn faint_stars(seed: Int, cell: Cell, limit: F64, band: Band = Band {}) -> List<Star> {
  var stars = List<Star>()
  if limit <= listed_limit { return stars }

  (west, south) = cells.corner(cell)
  (low, high) = (sin(south), sin(south + cells.side))
  area = cells.side * (high - low).to_degrees()
  listed_here = F64(listed_count) * area / square_degrees * crowding(toward(west, south))
  var rng = random.stream(seed, cell + 2), multiple = 1.0, count = 0
  loop {
    multiple += -(1.0 - rng.float()).ln() / listed_here
    magnitude = magnitude_at(multiple)
    if not (magnitude <= limit) { return stars }
    (east, sine) = (west + cells.side * rng.float(), low + (high - low) * rng.float())
    if band.low <= sine <= band.high {
      stars.push(Star { id: (cell + 1) * 100_000 + count, at: toward(east, asin(sine)), magnitude })
    }

    count += 1
  }
}

pub fn targets(seed: Int) -> List<Target> {
  var rng = random.stream(seed, 1)
  kinds: List<Kind> = [:galaxy, :nebula, :globular, :galaxy, :cluster, :planetary]
  List.filled_by(target_count, index => {
    kind = kinds[index % kinds.size]
    size = if kind == :planetary { 2.0 + 3.0 * rng.float() } else { 8.0 + 20.0 * rng.float() }
    Target {
      name: names.target(index, kind),
      kind,
      at: anywhere(edit rng),
      magnitude: (6.5 + 4.0 * rng.float()).round_to(1),
      size: size.round(),
    }
  })
}

// The magnitude down to which there are `multiple` times as many stars as are listed.
fn magnitude_at(multiple: F64) -> F64 { listed_limit + multiple.ln() / log_growth }

// How crowded the sky is here, from 0.7 to 2.7 in the middle of the Milky Way.
fn crowding(at: Vector) -> F64 { 0.7 + 2.0 * (-(at.dot(galactic_pole) / 0.17).powi(2)).exp() }

fn anywhere(edit rng: Rng) -> Vector {
  loop {
    at = toward(360.0 * rng.float(), asin(2.0 * rng.float() - 1.0))
    if 2.7 * rng.float() < crowding(at) { return at }
  }
}
