// Places, times and skies that several tests use.
import time
import ./sky/earth { Minute, Place }

pub const greenwich = Place { latitude: 51.4769, longitude: 0.0 }
pub const equator = Place { latitude: 0.0, longitude: 0.0 }

// Takes a time in UTC, such as "2027-01-08T21:00".
pub fn at(text: Str) -> Minute {
  moment = time.parse("{text}:00Z") else panic("that isn't a time")
  moment.ms() / 60_000
}
