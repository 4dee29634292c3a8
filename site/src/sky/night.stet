// When it's dark, and when in that time something is above the horizon.
import ./earth { Frame, Minute, Place, sun_altitude }
import ./horizon { Horizon }
import ./sphere { Vector }

const day = 1440

// Nautical twilight ends when the Sun is this high.
const dark_altitude = -12.0

// The minutes from `from` up to, but not including, `to`.
pub data Span { from: Minute, to: Minute }

pub fn Span.has(self, minute: Minute) -> Bool { @from <= minute < @to }

pub type Darkness = dark | twilight | midnight_sun

pub data Night { place: Place, span: Span, darkness: Darkness }

// The night that's under way, or else the next one.
pub fn Night.new(place: Place, now: Minute) -> Night {
  ahead = (place.longitude * 4.0).round().to_int_clamped(-day, day)
  midnight = (now + ahead + day / 2).floor_div(day) * day - ahead
  nearest = around(place, midnight)
  if now < nearest.span.to { nearest } else { around(place, midnight + day) }
}

fn around(place: Place, midnight: Minute) -> Night {
  lowest = sun_altitude(place, midnight)

  // A summer night in the far north never gets dark, so its darkest hours stand in.
  bound = max(dark_altitude, lowest + 2.0)
  var from = midnight, to = midnight + 1
  while from > midnight - day / 2 and sun_altitude(place, from - 1) < bound { from -= 1 }
  while to < midnight + day / 2 and sun_altitude(place, to) < bound { to += 1 }

  darkness: Darkness = if lowest < dark_altitude {
    :dark
  } else if bound < 0.0 {
    :twilight
  } else {
    :midnight_sun
  }

  Night { place, span: Span { from, to }, darkness }
}

// The parts of the night in which a direction is above the horizon. A tree can split them, and a
// night with no darkness has none.
pub fn Night.spans_up(self, direction: Vector, horizon: Horizon) -> List<Span> {
  var spans = List<Span>()
  if @darkness is :midnight_sun { return spans }
  for minute in @span.from..@span.to {
    if not horizon.is_below(direction, Frame(@place, minute)) { continue }
    if spans.last()?.to == minute {
      spans[spans.size - 1].to = minute + 1
    } else {
      spans.push(Span { from: minute, to: minute + 1 })
    }
  }

  spans
}
