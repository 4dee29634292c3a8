// Shows cheaply that a target is cut off. A search only learns that by spreading out from every
// bright star in the sky, which is too slow to repeat through the night.
import /site/src/sky/bodies { Star }
import /site/src/sky/cells { Cell }
import /site/src/sky/sky { Sky }
import /site/src/sky/sphere { Vector, cos }
import ./conditions { Conditions, Instrument }
import ./pattern { reach }

// This is a twentieth of a search's patience, and is counted in the same way.
pub const patience = 150_000

// The stars that can be hopped to from a target, when no chain can begin at any of them. Only those
// in `hidden` are near enough to lead any further, and she can't see them.
pub type Pocket { hidden: List<Star> }

// Whether it's still cut off at another minute, with the same telescope.
pub fn Pocket.is_shut(self, conditions: Conditions) -> Bool {
  not @hidden.any(star => conditions.is_clear(star.at))
}

// This is none if a chain could begin in the pocket, or if it's too large to tell. A chain may also
// begin at `resume`.
pub fn pocket_around(
  sky: Sky,
  conditions: Conditions,
  goal: Vector,
  resume: Star? = none,
) -> Pocket? {
  var flood = Flood { conditions }
  _ = try flood.spread(sky, :eyepiece, [goal], star => {
    star.magnitude <= conditions.scope.naked_eye or star.id == resume?.id
  })

  Pocket { hidden: flood.hidden }
}

// The same for the chains that begin in the finder.
pub fn finder_pocket_around(sky: Sky, conditions: Conditions, goal: Vector) -> Pocket? {
  var flood = Flood { conditions }
  met = try flood.spread(sky, :eyepiece, [goal], _ => false)
  changes = met.filter(star => conditions.shows(:finder, star)).map(star => star.at)
  _ = try flood.spread(sky, :finder, changes, star => star.magnitude <= conditions.scope.naked_eye)
  Pocket { hidden: flood.hidden }
}

type Flood { conditions: Conditions, hidden: List<Star> = [], effort: Int = 0 }

// The stars that can be hopped to from these centers. It's none if a chain can begin at one, or if
// there are too many.
fn Flood.spread(
  edit self,
  sky: Sky,
  instrument: Instrument,
  take centers: List<Vector>,
  can_begin: fn(Star) -> Bool,
) -> List<Star>? {
  radius = reach(@conditions.scope, instrument)
  closeness = cos(radius)
  var unmet = Map<Cell, List<Star>>(), seen = List<Star>()
  while centers.pop() is some(center) {
    for cell in cells.near(center, radius) {
      if not unmet.has(cell) {
        unmet[cell] = sky.stars_in(cell, @conditions.scope.optics(instrument).limit)
        @effort += 30 * unmet[cell].size
      }

      @effort += 10 + unmet[cell].size
      if @effort > patience { return none }
      met = unmet[cell].filter(star => star.at.dot(center) >= closeness)
      if met.is_empty() { continue }
      unmet[cell].retain(star => not (star.at.dot(center) >= closeness))
      for star in met {
        if not @conditions.shows(instrument, star) {
          @hidden.push(star)
        } else if can_begin(star) {
          return none
        } else {
          centers.push(star.at)
          seen.push(star)
        }
      }
    }
  }

  seen
}
