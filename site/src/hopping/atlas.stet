// The stars that a search may use in one instrument, fetched a cell at a time as it comes to them.
import /site/src/sky/bodies { Star }
import /site/src/sky/cells { Cell }
import /site/src/sky/earth { Frame }
import /site/src/sky/sky { Sky }
import /site/src/sky/sphere { Vector, cos }
import ./conditions { Conditions, Instrument }
import ./pattern { reach }

// A first try leaves out stars that will set within this many minutes.
pub const minutes_to_spare = 12

// The stars of one cell. A narrow field takes in few of them, so each level of declination has a
// list of those that could be in reach from it.
type Sheet { stars: List<Star>, strips: Map<Int, List<Star>> = Map() }

// A cell with no more stars than this isn't worth cutting into strips.
const few_stars = 40

pub type Atlas {
  conditions: Conditions,
  instrument: Instrument,
  // It has the stars down to this magnitude that will still be up when the sky stands as `later`.
  depth: F64,
  later: Frame?,
  sheets: Map<Cell, Sheet> = Map(),
  // This is about how many stars have been looked at.
  pub readonly effort: Int = 0,
}

pub fn Atlas.new(conditions: Conditions, instrument: Instrument, depth: F64, spare: Int) -> Atlas {
  later = if spare > 0 { some(Frame(conditions.place, conditions.minute + spare)) } else { none }
  Atlas { conditions, instrument, depth, later }
}

// Twenty stars to a field are plenty, so fainter ones are only tried if those won't do.
pub fn ample_depth(sky: Sky, conditions: Conditions, instrument: Instrument, goal: Vector) -> F64 {
  optics = conditions.scope.optics(instrument)
  around_goal = sky.brightest(goal, optics.field, optics.limit, 80)
  around_goal.get(79)?.magnitude else optics.limit
}

// The stars that can be relied on in the view of `center`.
pub fn Atlas.around(edit self, sky: Sky, center: Vector) -> List<Star> {
  radius = reach(@conditions.scope, @instrument)
  (closeness, height) = (cos(radius), radius.to_radians())
  level = (center.z / height).round()
  var found = List<Star>()
  for cell in cells.near(center, radius) {
    if not @sheets.has(cell) {
      all = sky.stars_in(cell, @depth)
      @effort += 30 * all.size
      @sheets[cell] = Sheet { stars: all.filter(star => @can_use(star)) }
    }

    edit sheet = @sheets[cell]
    @effort += 10 + sheet.stars.size
    key = level.to_int_clamped()
    if sheet.stars.size > few_stars and not sheet.strips.has(key) {
      sheet.strips[key] =
        sheet.stars.filter(star => (star.at.z - level * height).abs() <= 1.5 * height)
    }

    for star in sheet.strips.get(key) else sheet.stars {
      if star.at.dot(center) >= closeness { found.push(star) }
    }
  }

  @effort += 5 * found.size
  found
}

pub fn Atlas.can_use(self, star: Star) -> Bool {
  if @later is some(frame) and not @conditions.horizon.is_up(star.at, frame) { return false }
  @conditions.shows(@instrument, star)
}

// From 0 for a star that leaps out, to 0.8 for the faintest that's in use.
pub fn Atlas.faintness(self, star: Star) -> F64 {
  0.8 * (1.0 - (@depth - star.magnitude) / 3.0).clamp(0.0, 1.0)
}

// Covering one reach typically costs about this much. A lower guess would find slightly better
// paths, but only after far too long in a narrow field.
pub fn Atlas.estimate(self, from: Vector, to: Vector) -> F64 {
  1.4 * from.degrees_to(to) / reach(@conditions.scope, @instrument)
}
