// Places, times and skies that several tests use.
import time
import ./hopping/conditions { Cloud, Conditions, Limit, Scope }
import ./sky/bodies { Star, Target }
import ./sky/earth { Minute, Place }
import ./sky/horizon { Horizon }
import ./sky/sphere { toward }

pub const greenwich = Place { latitude: 51.4769, longitude: 0.0 }
pub const equator = Place { latitude: 0.0, longitude: 0.0 }

// Takes a time in UTC, such as "2027-01-08T21:00".
pub fn at(text: Str) -> Minute {
  moment = time.parse("{text}:00Z") else panic("that isn't a time")
  moment.ms() / 60_000
}

// At this minute, right ascension 0 is within a tenth of a degree of overhead on the equator.
pub fn midnight() -> Minute { at("2027-09-22T23:54") }

// A field 2 degrees wide on the equator, with a limit of magnitude 8 and a horizon 10 degrees high.
pub fn clear_night(minutes_later: Int = 0, clouds: [Cloud] = [], limit: Limit = 8.0) -> Conditions {
  scope = Scope { field: 2.0, limit }
  Conditions(equator, Horizon.level(10), scope, midnight() + minutes_later, clouds)
}

pub fn star_at(east: F64, north: F64, magnitude: F64, name: Str = "") -> Star {
  id = (east * 100.0).round().to_int_clamped() * 100_000 + (north * 100.0).round().to_int_clamped()
  Star { id, at: toward(east, north), magnitude, name }
}

pub fn target_at(east: F64, north: F64, name: Str = "Smudge") -> Target {
  Target { name, kind: :galaxy, at: toward(east, north), magnitude: none, size: none }
}

pub fn cloud_at(east: F64, north: F64, radius: F64) -> Cloud {
  Cloud { center: toward(east, north), radius, until: midnight() + 15 }
}
