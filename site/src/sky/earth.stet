// How the sky stands over a place on the Earth. Precession and refraction are left out, which
// moves a star by about half a degree.
import json { Json }
import ./sphere { Vector, asin, cos, sin, toward }

// A time, in whole minutes since 1970 began.
pub type Minute = Int

pub type Latitude = F64 where -90.0 <= it <= 90.0, "A latitude is from -90 to 90."
pub type Longitude = F64 where -180.0 <= it <= 180.0, "A longitude is from -180 to 180."

// North and east are positive.
pub data Place { latitude: Latitude, longitude: Longitude }
Place is Json

pub table Compass | label: Str | title: Str {
  north           | "N"        | "north"
  north_east      | "NE"       | "northeast"
  east            | "E"        | "east"
  south_east      | "SE"       | "southeast"
  south           | "S"        | "south"
  south_west      | "SW"       | "southwest"
  west            | "W"        | "west"
  north_west      | "NW"       | "northwest"
}

pub fn Compass.nearest(azimuth: F64) -> Compass {
  Compass.all[(azimuth / 45.0).round().to_int_clamped(0, 8) % 8]
}

// The observer's own axes at one minute.
pub data Frame { zenith: Vector, north: Vector, east: Vector }

pub fn Frame.new(place: Place, minute: Minute) -> Frame {
  sidereal_time = 280.46061837 + 360.98564736629 * days_since_2000(minute) + place.longitude
  meridian = sidereal_time.floor_mod(360.0)
  zenith = toward(meridian, place.latitude)
  east = toward(meridian + 90.0, 0.0)
  Frame { zenith, north: zenith.cross(east), east }
}

pub fn Frame.altitude(self, direction: Vector) -> F64 { asin(direction.dot(@zenith)) }

// This is 0 in the north and 90 in the east.
pub fn Frame.azimuth(self, direction: Vector) -> F64 {
  direction.dot(@east).atan2(direction.dot(@north)).to_degrees().floor_mod(360.0)
}

// The Astronomical Almanac's short formula, which is good to a hundredth of a degree.
pub fn sun(minute: Minute) -> Vector {
  days = days_since_2000(minute)
  anomaly = (357.528 + 0.9856003 * days).floor_mod(360.0)
  mean_longitude = (280.460 + 0.9856474 * days).floor_mod(360.0)
  longitude = mean_longitude + 1.915 * sin(anomaly) + 0.020 * sin(2.0 * anomaly)
  tilt = 23.439 - 0.0000004 * days
  Vector { x: cos(longitude), y: cos(tilt) * sin(longitude), z: sin(tilt) * sin(longitude) }
}

pub fn sun_altitude(place: Place, minute: Minute) -> F64 {
  Frame(place, minute).altitude(sun(minute))
}

// The formulas count from noon on 1 January 2000.
fn days_since_2000(minute: Minute) -> F64 { F64(minute) / 1440.0 - 10957.5 }
