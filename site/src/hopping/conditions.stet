// What the observer can see at one minute, through her telescope and from her yard.
import /site/src/sky/bodies { Star }
import /site/src/sky/earth { Frame, Minute, Place, sun_altitude }
import /site/src/sky/horizon { Horizon }
import /site/src/sky/sphere { Vector }

pub type Field = F64 where 0.3 <= it <= 10.0, "A field is from 0.3 to 10 degrees wide."
pub type Limit = F64 where 3.0 <= it <= 13.0, "A limit is from magnitude 3 to 13."
pub type NakedEye = F64 where 1.0 <= it <= 6.0, "A first star is from magnitude 1 to 6."

// What she looks through. The two point the same way.
pub table Instrument | label: Str {
  finder             | "Finder"
  eyepiece           | "Eyepiece"
}

// How wide one instrument's view is, and the faintest star that she'll hop by in it.
pub data Optics { field: Field, limit: Limit }

pub fn Optics.radius(self) -> F64 { @field / 2.0 }

// All that decides which stars she can use. How they're drawn is apart, in `Orientations`, so that
// turning a view doesn't plan the night again.
pub data Scope {
  eyepiece: Optics = Optics { field: 2.5, limit: 9.5 },
  // This is kept while the finder is off.
  finder: Optics = Optics { field: 6.0, limit: 8.0 },
  has_finder: Bool = false,
  // This is the faintest star that she'll aim at to begin with.
  naked_eye: NakedEye = 3.0,
}

pub fn Scope.has(self, instrument: Instrument) -> Bool { instrument == :eyepiece or @has_finder }

pub fn Scope.optics(self, instrument: Instrument) -> edit Optics {
  if instrument == :finder { @finder } else { @eyepiece }
}

pub fn Scope.frames(self, instrument: Instrument, center: Vector, direction: Vector) -> Bool {
  direction.is_within(@optics(instrument).radius(), center)
}

// Nobody knows where a cloud will drift, so it stays over the same stars until its time is up.
pub data Cloud { center: Vector, radius: F64, until: Minute }

pub fn Cloud.covers(self, direction: Vector) -> Bool { direction.is_within(@radius, @center) }

pub type Conditions {
  pub readonly place: Place,
  pub readonly horizon: Horizon,
  pub readonly scope: Scope,
  pub readonly minute: Minute,
  pub readonly clouds: List<Cloud>,
  pub readonly frame: Frame,
  pub readonly is_daylight: Bool,
}
  // What's worked out ahead belongs to this place and this minute.
  claim identical(@frame, Frame(@place, @minute))
  claim @is_daylight == (sun_altitude(@place, @minute) > 0.0)
  claim every cloud in @clouds { @minute < cloud.until }

pub fn Conditions.new(
  place: Place,
  horizon: Horizon,
  scope: Scope,
  minute: Minute,
  clouds: [Cloud] = [],
) -> Conditions {
  claim identical(result.place, place) and identical(result.horizon, horizon)
  claim identical(result.scope, scope) and result.minute == minute

  // It has every cloud whose time isn't up, and no other.
  claim identical(result.clouds, clouds.filter(cloud => minute < cloud.until))

  Conditions {
    place,
    horizon,
    scope,
    minute,
    clouds: clouds.filter(cloud => minute < cloud.until),
    frame: Frame(place, minute),
    is_daylight: sun_altitude(place, minute) > 0.0,
  }
}

pub fn Conditions.without_finder(self) -> Conditions {
  Conditions { ..self, scope: Scope { ..@scope, has_finder: false } }
}

pub fn Conditions.is_up(self, direction: Vector) -> Bool { @horizon.is_up(direction, @frame) }

// Whether it's up now, and at each of the next `minutes`. A tree may hide it for just a few.
pub fn Conditions.stays_up(self, minutes: Int, direction: Vector) -> Bool {
  claim result == @is_up_through(@minute + minutes, direction)

  for minute in @minute..=@minute + minutes {
    if not @horizon.is_up(direction, Frame(@place, minute)) { return false }
  }

  true
}

pub spec fn Conditions.is_up_through(self, last: Int, direction: Vector) -> Bool {
  every minute: Minute {
    if @minute <= minute <= last { @horizon.is_up(direction, Frame(@place, minute)) }
  }
}

pub fn Conditions.is_clouded(self, direction: Vector) -> Bool {
  @clouds.any(cloud => cloud.covers(direction))
}

pub fn Conditions.is_clear(self, direction: Vector) -> Bool {
  not @is_daylight and @is_up(direction) and not @is_clouded(direction)
}

pub fn Conditions.shows(self, instrument: Instrument, star: Star) -> Bool {
  star.magnitude <= @scope.optics(instrument).limit and @is_clear(star.at)
}

// Whether she sees this star with the telescope aimed at `center`.
pub fn Conditions.shows_in(self, instrument: Instrument, center: Vector, star: Star) -> Bool {
  @scope.frames(instrument, center, star.at) and @shows(instrument, star)
}

pub proof fn a_live_cloud_counts(
  live_ones: [Cloud],
  reported: [Cloud],
  minute: Minute,
  direction: Vector,
) {
  require identical(live_ones, reported.filter(cloud => minute < cloud.until))
  require not live_ones.any(cloud => cloud.covers(direction))
  claim every cloud in reported { cloud.until <= minute or not cloud.covers(direction) }
}
