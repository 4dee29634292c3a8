// What the observer can see at one minute, through her telescope and from her yard.
import json { Json }
import /site/src/sky/bodies { Star }
import /site/src/sky/earth { Frame, Minute, Place, sun_altitude }
import /site/src/sky/horizon { Horizon }
import /site/src/sky/sphere { Vector }

pub type Field = F64 where 0.3 <= it <= 10.0, "A field is from 0.3 to 10 degrees wide."
pub type Limit = F64 where 3.0 <= it <= 13.0, "A limit is from magnitude 3 to 13."
pub type NakedEye = F64 where 1.0 <= it <= 6.0, "A first star is from magnitude 1 to 6."

// What she looks through. The two point the same way.
pub table Instrument | label: Str {
  finder             | "Finder"
  eyepiece           | "Eyepiece"
}

pub data Finder { field: Field = 6.0, limit: Limit = 8.0 }
Finder is Json

// `field` and `limit` are the eyepiece's. A limit is the faintest star that she'll hop by, and
// `naked_eye` the faintest that she'll aim at to begin with.
pub data Scope {
  field: Field = 2.5,
  limit: Limit = 9.5,
  naked_eye: NakedEye = 3.0,
  has_finder: Bool = false,
  finder: Finder = Finder {},
}

Scope is Json

pub fn Scope.has(self, instrument: Instrument) -> Bool { instrument == :eyepiece or @has_finder }

pub fn Scope.field_of(self, instrument: Instrument) -> Field {
  if instrument == :finder { @finder.field } else { @field }
}

pub fn Scope.limit_of(self, instrument: Instrument) -> Limit {
  if instrument == :finder { @finder.limit } else { @limit }
}

pub fn Scope.radius(self, instrument: Instrument) -> F64 {
  if instrument == :finder { @finder.field / 2.0 } else { @field / 2.0 }
}

pub fn Scope.frames(self, instrument: Instrument, center: Vector, direction: Vector) -> Bool {
  direction.is_within(@radius(instrument), center)
}

// Nobody knows where a cloud will drift, so it stays over the same stars until its time is up.
pub data Cloud { center: Vector, radius: F64, until: Minute }

pub fn Cloud.covers(self, direction: Vector) -> Bool { direction.is_within(@radius, @center) }

pub type Conditions {
  pub readonly place: Place,
  pub readonly horizon: Horizon,
  pub readonly scope: Scope,
  pub readonly minute: Minute,
  pub readonly clouds: List<Cloud>,
  pub readonly frame: Frame,
  pub readonly is_daylight: Bool,
}
  // What's worked out ahead belongs to this place and this minute.
  claim identical(@frame, Frame(@place, @minute))
  claim @is_daylight == (sun_altitude(@place, @minute) > 0.0)
  claim every cloud in @clouds { @minute < cloud.until }

pub fn Conditions.new(
  place: Place,
  horizon: Horizon,
  scope: Scope,
  minute: Minute,
  clouds: [Cloud] = [],
) -> Conditions {
  claim identical(result.place, place) and identical(result.horizon, horizon)
  claim identical(result.scope, scope) and result.minute == minute

  // It has every cloud whose time isn't up, and no other.
  claim identical(result.clouds, clouds.filter(cloud => minute < cloud.until))

  Conditions {
    place,
    horizon,
    scope,
    minute,
    clouds: clouds.filter(cloud => minute < cloud.until),
    frame: Frame(place, minute),
    is_daylight: sun_altitude(place, minute) > 0.0,
  }
}

pub fn Conditions.without_finder(self) -> Conditions {
  Conditions { ..self, scope: Scope { ..@scope, has_finder: false } }
}

pub fn Conditions.is_up(self, direction: Vector) -> Bool { @horizon.is_up(direction, @frame) }

// Whether it's up now, and at each of the next `minutes`. A tree may hide it for just a few.
pub fn Conditions.stays_up(self, minutes: Int, direction: Vector) -> Bool {
  claim result == @is_up_through(@minute + minutes, direction)

  for minute in @minute..=@minute + minutes {
    if not @horizon.is_up(direction, Frame(@place, minute)) { return false }
  }

  true
}

pub spec fn Conditions.is_up_through(self, last: Int, direction: Vector) -> Bool {
  every minute: Minute {
    if @minute <= minute <= last { @horizon.is_up(direction, Frame(@place, minute)) }
  }
}

pub fn Conditions.is_clouded(self, direction: Vector) -> Bool {
  @clouds.any(cloud => cloud.covers(direction))
}

pub fn Conditions.is_clear(self, direction: Vector) -> Bool {
  not @is_daylight and @is_up(direction) and not @is_clouded(direction)
}

pub fn Conditions.shows(self, instrument: Instrument, star: Star) -> Bool {
  star.magnitude <= @scope.limit_of(instrument) and @is_clear(star.at)
}

// Whether she sees this star with the telescope aimed at `center`.
pub fn Conditions.shows_in(self, instrument: Instrument, center: Vector, star: Star) -> Bool {
  @scope.frames(instrument, center, star.at) and @shows(instrument, star)
}

pub proof fn a_live_cloud_counts(
  live_ones: [Cloud],
  reported: [Cloud],
  minute: Minute,
  direction: Vector,
) {
  require identical(live_ones, reported.filter(cloud => minute < cloud.until))
  require not live_ones.any(cloud => cloud.covers(direction))
  claim every cloud in reported { cloud.until <= minute or not cloud.covers(direction) }
}
