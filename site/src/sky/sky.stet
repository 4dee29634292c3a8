// A catalog of stars and targets, whether it was made up or pasted in.
import unicode
import ./bodies { Star, Target }
import ./cells { Cell }
import ./made_up { Band }
import ./sphere { Vector, cos }

pub type Sky {
  // The stars that are written down, brightest first.
  pub readonly listed: List<Star>,
  pub readonly targets: List<Target>,
  by_cell: Map<Cell, List<Star>>,
  // A made-up sky has millions of fainter stars too, which are grown from this as they're needed.
  seed: Int?,
}

pub fn Sky.new(stars: [Star], take targets: List<Target>, seed: Int? = none) -> Sky {
  listed = stars.sorted_by(star => star.magnitude)
  var by_cell = Map<Cell, List<Star>>()
  for star in listed {
    by_cell.get_or_insert(cells.containing(star.at), []).push(star)
  }

  Sky { listed, targets, by_cell, seed }
}

pub fn Sky.invented(seed: Int) -> Sky {
  Sky(made_up.bright_stars(seed), made_up.targets(seed), seed)
}

pub fn Sky.target_named(self, name: Str) -> Target? {
  @targets.first_where(target => target.name == name)
}

// The same for a name that someone typed, so "m 31" finds M31.
pub fn Sky.target_called(self, typed: Str) -> Target? {
  if @target_named(typed) is some(target) { return target }
  wanted = loosely(typed)
  @targets.first_where(target => loosely(target.name) == wanted)
}

// The names in a list that someone typed, spelled as the sky has them if it does. A comma or a
// semicolon ends one, unless it's part of one.
pub fn Sky.names_in(self, typed: Str) -> List<Text> {
  divided = Set.of(@divided_names())
  most_pieces = @divided_names().map(name => ends_of_pieces(name).size).max() else 1
  ends = ends_of_pieces(typed)
  var names = List<Text>(), start = 0
  for index, nearest in ends {
    if nearest < start { continue }
    reach = ends[index..min(index + most_pieces, ends.size)]
    end = reach.last_where(it => divided.has(loosely(typed[start..it]))) else nearest
    name = typed[start..end].trim()
    if not name.is_empty() { names.push(@target_called(name)?.name else name) }
    start = end + 1
  }

  names
}

// Whether this has a name with a comma or a semicolon in it, or ends with the beginning of one that
// gets as far as that.
pub fn Sky.has_a_name_divided_in(self, typed: Str) -> Bool {
  if is_divided(typed) and @names_in(typed).any(is_divided) { return true }
  starts = [0] + ends_of_pieces(typed).map(end => min(end + 1, typed.size))
  tails = starts.map(start => loosely(typed[start..])).filter(tail => not tail.is_empty())
  @divided_names().any(name => {
    tails.any(tail => name.starts_with(tail) and tail.size >= ends_of_pieces(name)[0])
  })
}

fn Sky.divided_names(self) -> List<Text> {
  @targets.filter(target => is_divided(target.name)).map(target => loosely(target.name))
}

pub fn is_divided(name: Str) -> Bool { name.has(',') or name.has(';') }

// Where each comma or semicolon is, and then where the text ends.
fn ends_of_pieces(text: Str) -> List<Int> {
  var ends = List<Int>()
  for index, byte in text.bytes {
    if byte is ',' | ';' { ends.push(index) }
  }

  ends.push(text.size)
  ends
}

fn loosely(name: Str) -> Text { unicode.lower(name).replace(" ", "") }

pub fn Sky.listed_to(self, limit: F64) -> [Star] {
  @listed[..@listed.partition_point(star => star.magnitude <= limit)]
}

// The faintest star that a limit lets in. A small catalog may stop well short of it.
pub fn Sky.depth(self, limit: F64) -> F64 {
  if @seed is none and @listed.last() is some(star) { min(star.magnitude, limit) } else { limit }
}

// Stars that are outside `band` may be left out.
pub fn Sky.stars_in(self, cell: Cell, limit: F64, band: Band = Band {}) -> List<Star> {
  var stars = List<Star>()
  if @by_cell.get(cell) is some(listed) { stars = listed.filter(star => star.magnitude <= limit) }
  if @seed is some(seed) { stars.append(made_up.faint_stars(seed, cell, limit, band)) }
  stars
}

// The brightest stars in a circle, brightest first. It looks no deeper than it has to.
pub fn Sky.brightest(self, center: Vector, radius: F64, limit: F64, most: Size) -> List<Star> {
  nearby = cells.near(center, radius)
  closeness = cos(radius)
  band = Band { low: center.z - radius.to_radians(), high: center.z + radius.to_radians() }
  var depth = min(limit, made_up.listed_limit)
  loop {
    var found = nearby.flat_map(cell => @stars_in(cell, depth, band))
    found.retain(star => star.at.dot(center) >= closeness)
    if found.size >= most or not (depth < limit) {
      found.sort_by(star => star.magnitude)
      found.truncate(most)
      return found
    }

    depth = min(limit, depth + 1.5)
  }
}
