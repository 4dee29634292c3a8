// When it's dark, and when in that time something is above the horizon.
import ./earth { Frame, Minute, Place, sun_altitude }
import ./horizon { Horizon }
import ./sphere { Vector }

const day = 1440
const degrees_a_minute = 360.9856 / 1440.0

// Nautical twilight ends when the Sun is this high.
const dark_altitude = -12.0

// The minutes from `from` up to, but not including, `to`.
pub data Span { from: Minute, to: Minute }

pub fn Span.has(self, minute: Minute) -> Bool { @from <= minute < @to }

pub type Darkness = dark | twilight | midnight_sun

pub data Night { place: Place, span: Span, darkness: Darkness }

// The night that's under way, or else the next one.
pub fn Night.new(place: Place, now: Minute) -> Night {
  ahead = (place.longitude * 4.0).round().to_int_clamped(-day, day)
  midnight = (now + ahead + day / 2).floor_div(day) * day - ahead
  nearest = around(place, midnight)
  if now < nearest.span.to { nearest } else { around(place, midnight + day) }
}

fn around(place: Place, midnight: Minute) -> Night {
  lowest = sun_altitude(place, midnight)

  // A summer night in the far north never gets dark, so its darkest hours stand in.
  bound = max(dark_altitude, lowest + 2.0)
  var from = midnight, to = midnight + 1
  while from > midnight - day / 2 and sun_altitude(place, from - 1) < bound { from -= 1 }
  while to < midnight + day / 2 and sun_altitude(place, to) < bound { to += 1 }

  darkness: Darkness = if lowest < dark_altitude {
    :dark
  } else if bound < 0.0 {
    :twilight
  } else {
    :midnight_sun
  }

  Night { place, span: Span { from, to }, darkness }
}

// The parts of the night in which a direction is above the horizon. A tree can split them, and a
// night with no darkness has none.
pub fn Night.spans_up(self, direction: Vector, horizon: Horizon) -> List<Span> {
  claim @is_up_during(result, direction, horizon)

  var spans = List<Span>()
  if @darkness is :midnight_sun { return spans }
  for minute in @span.from..@span.to {
    invariant every span in spans { span.to <= minute }
    invariant every i in 0..spans.size {
      spans[i].from < spans[i].to and every j in 0..i { spans[j].to < spans[i].from }
    }

    invariant every earlier: Minute {
      (any span in spans { span.has(earlier) })
        == (earlier < minute and @shows(direction, horizon, earlier))
    }

    if not horizon.is_up(direction, Frame(@place, minute)) { continue }
    if spans.last()?.to == minute {
      spans[spans.size - 1].to = minute + 1
    } else {
      spans.push(Span { from: minute, to: minute + 1 })
    }
  }

  spans
}

// Whether these spans have just the minutes of the night at which a direction is up, in order, and
// with no break where it doesn't set.
pub spec fn Night.is_up_during(self, spans: [Span], direction: Vector, horizon: Horizon) -> Bool {
  (every i in 0..spans.size {
    spans[i].from < spans[i].to and every j in 0..i { spans[j].to < spans[i].from }
  })
    and every minute: Minute {
      (any span in spans { span.has(minute) }) == @shows(direction, horizon, minute)
    }
}

pub spec fn Night.shows(self, direction: Vector, horizon: Horizon, minute: Minute) -> Bool {
  @darkness is not :midnight_sun
    and @span.from <= minute < @span.to
    and horizon.is_up(direction, Frame(@place, minute))
}

// A direction is highest as it crosses the meridian, or else at one end of the night.
pub fn Night.peak_altitude(self, direction: Vector) -> F64 {
  meridian = Frame(@place, @span.from).east.right_ascension() - 90.0
  to_go = (direction.right_ascension() - meridian).floor_mod(360.0)
  if to_go <= degrees_a_minute * F64(@span.to - @span.from) {
    return 90.0 - (@place.latitude - direction.declination()).abs()
  }

  max(Frame(@place, @span.from).altitude(direction), Frame(@place, @span.to).altitude(direction))
}
