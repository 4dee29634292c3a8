// A catalog of stars and targets, whether it was made up or pasted in.
import ./bodies { Star, Target }
import ./cells { Cell }
import ./made_up { Band }
import ./sphere { Vector, cos }

pub type Sky {
  // The stars that are written down, brightest first.
  pub readonly listed: List<Star>,
  pub readonly targets: List<Target>,
  by_cell: Map<Cell, List<Star>>,
  // A made-up sky has millions of fainter stars too, which are grown from this as they're needed.
  seed: Int?,
}

pub fn Sky.new(stars: [Star], take targets: List<Target>, seed: Int? = none) -> Sky {
  listed = stars.sorted_by(star => star.magnitude)
  var by_cell = Map<Cell, List<Star>>()
  for star in listed {
    by_cell.get_or_insert(cells.containing(star.at), []).push(star)
  }

  Sky { listed, targets, by_cell, seed }
}

pub fn Sky.invented(seed: Int) -> Sky {
  Sky(made_up.bright_stars(seed), made_up.targets(seed), seed)
}

pub fn Sky.target_named(self, name: Str) -> Target? {
  @targets.first_where(target => target.name == name)
}

pub fn Sky.listed_to(self, limit: F64) -> [Star] {
  @listed[..@listed.partition_point(star => star.magnitude <= limit)]
}

// The faintest star that a limit lets in. A small catalog may stop well short of it.
pub fn Sky.depth(self, limit: F64) -> F64 {
  if @seed is none and @listed.last() is some(star) { min(star.magnitude, limit) } else { limit }
}

// Stars that are outside `band` may be left out.
pub fn Sky.stars_in(self, cell: Cell, limit: F64, band: Band = Band {}) -> List<Star> {
  var stars = List<Star>()
  if @by_cell.get(cell) is some(listed) { stars = listed.filter(star => star.magnitude <= limit) }
  if @seed is some(seed) { stars.append(made_up.faint_stars(seed, cell, limit, band)) }
  stars
}

// The brightest stars in a circle, brightest first. It looks no deeper than it has to.
pub fn Sky.brightest(self, center: Vector, radius: F64, limit: F64, most: Size) -> List<Star> {
  nearby = cells.near(center, radius)
  closeness = cos(radius)
  band = Band { low: center.z - radius.to_radians(), high: center.z + radius.to_radians() }
  var depth = min(limit, made_up.listed_limit)
  loop {
    var found = nearby.flat_map(cell => @stars_in(cell, depth, band))
    found.retain(star => star.at.dot(center) >= closeness)
    if found.size >= most or not (depth < limit) {
      found.sort_by(star => star.magnitude)
      found.truncate(most)
      return found
    }

    depth = min(limit, depth + 1.5)
  }
}
