// Places, times and skies that several tests use.
import random
import time
import ./hopping/chain { Chain }
import ./hopping/conditions { Cloud, Conditions, Field, Limit, NakedEye, Optics, Scope }
import ./hopping/hunt { Hunt }
import ./pasting/rows
import ./sky/bodies { Star, Target }
import ./sky/earth { Frame, Minute, Place }
import ./sky/horizon { Horizon }
import ./sky/sky { Sky }
import ./sky/sphere { Vector, toward }

pub const greenwich = Place { latitude: 51.4769, longitude: 0.0 }
pub const forty_five_north = Place { latitude: 45.0, longitude: 0.0 }
pub const equator = Place { latitude: 0.0, longitude: 0.0 }

// Takes a time in UTC, such as "2027-01-08T21:00".
pub fn at(text: Str) -> Minute {
  moment = time.parse("{text}:00Z") else panic("that isn't a time")
  moment.ms() / 60_000
}

// At this minute, right ascension 0 is within a tenth of a degree of overhead on the equator.
pub fn midnight() -> Minute { at("2027-09-22T23:54") }

// Whatever isn't given is as it is at first. With `finder`, that's turned on.
pub fn scope_with(
  field: Field = Scope {}.eyepiece.field,
  limit: Limit = Scope {}.eyepiece.limit,
  naked_eye: NakedEye = Scope {}.naked_eye,
  finder: Optics? = none,
) -> Scope {
  Scope {
    eyepiece: Optics { field, limit },
    finder: finder else Scope {}.finder,
    has_finder: finder is not none,
    naked_eye,
  }
}

// A field 2 degrees wide on the equator, with a limit of magnitude 8 and a horizon 10 degrees high.
pub fn clear_night(
  minutes_later: Int = 0,
  clouds: [Cloud] = [],
  limit: Limit = 8.0,
  naked_eye: NakedEye = 3.0,
) -> Conditions {
  scope = scope_with(2.0, limit, naked_eye)
  Conditions(equator, Horizon.level(10), scope, midnight() + minutes_later, clouds)
}

// The same night, with a finder. Its field is 6 degrees wide, and the eyepiece's is 1.
pub fn finder_night(
  minutes_later: Int = 0,
  clouds: [Cloud] = [],
  scope: Scope = with_finder,
) -> Conditions {
  Conditions(equator, Horizon.level(10), scope, midnight() + minutes_later, clouds)
}

pub const common_finder = Optics { field: 6.0, limit: 8.0 }

pub const with_finder = scope_with(field: 1.0, limit: 11.0, finder: common_finder)

pub fn is_up_in(conditions: Conditions, minutes: Int, direction: Vector) -> Bool {
  conditions.horizon.is_up(direction, Frame(conditions.place, conditions.minute + minutes))
}

pub fn star_at(east: F64, north: F64, magnitude: F64, name: Str = "") -> Star {
  id = (east * 100.0).round().to_int_clamped() * 100_000 + (north * 100.0).round().to_int_clamped()
  Star { id, at: toward(east, north), magnitude, name }
}

pub fn target_at(east: F64, north: F64, name: Str = "Smudge") -> Target {
  Target { name, kind: :galaxy, at: toward(east, north), magnitude: none, size: none }
}

// It's there at any time until 15 minutes after `midnight`.
pub fn cloud_at(east: F64, north: F64, radius: F64) -> Cloud {
  Cloud { center: toward(east, north), radius, until: midnight() + 15 }
}

// Two ways lead east to the Smudge, which is at (4.8, 0). The southern one, from Alpha, is
// brighter. The northern one branches off after Alpha's first hop.
pub fn two_ways() -> Sky {
  stars = [
    star_at(0.0, 0.0, 2.0, "Alpha"),
    star_at(-0.3, 0.4, 6.0),
    star_at(0.8, 0.0, 5.0),
    star_at(1.6, 0.0, 4.0, "Fork"),
    star_at(2.4, -0.2, 5.0, "Near"),
    star_at(3.2, -0.3, 4.0, "South"),
    star_at(4.0, -0.2, 5.0, "Far"),
    star_at(1.9, 0.75, 7.0),
    star_at(2.4, 1.4, 6.0, "North"),
    star_at(3.2, 1.5, 7.0),
    star_at(4.0, 1.4, 6.0, "Corner"),
    star_at(4.5, 0.75, 7.0),
  ]

  Sky(stars, [smudge()])
}

pub fn smudge() -> Target { target_at(4.8, 0.0) }

// She begins a hunt, and sees this many of its views.
pub fn hunt_after(views_seen: Size, sky: Sky, conditions: Conditions, target: Target) -> Hunt {
  var hunt = Hunt.start(sky, conditions, target)
  for _ in 0..views_seen { hunt.advance() }
  hunt
}

// The chain is Alpha, Fork, South and then the Smudge.
pub fn hunt_at(step: Size, minutes_later: Int = 0) -> Hunt {
  hunt_after(step, two_ways(), clear_night(minutes_later), smudge())
}

// One star, and targets with these names, in this order.
pub fn catalog_of(targets: [Text]) -> Text {
  lines = targets.map(name => "\"{name}\",83.63,22.01,8.4,nebula").join("\n")
  "name,ra,dec,mag,type\nMirach,17.43,35.62,2.1\n{lines}"
}

// The name of each view's central star or target.
pub fn names(chain: Chain) -> List<Text> {
  chain.hops.map(hop => hop.key_star()?.name else chain.target.name)
}

// A thin scatter of stars round three targets, under a ragged horizon that often cuts a chain.
// With a finder, that has the wide field, and the eyepiece has a narrower and deeper one.
pub fn small_sky(seed: Int, has_finder: Bool = false) -> (Sky, Horizon, Scope) {
  var rng = random.new(seed)
  stars = List.filled_by(45, id => Star {
    id,
    at: toward(40.0 * rng.float() - 20.0, 16.0 * rng.float()),
    magnitude: if id < 2 { 2.0 } else { 4.0 + 4.5 * rng.float() },
  })

  targets =
    List.filled_by(3, i => target_at(30.0 * rng.float() - 15.0, 4.0 + 8.0 * rng.float(), "T{i}"))
  var horizon = Horizon.level(10)
  for point in 0..8 { horizon.heights[point] = 15 * rng.below(5) }
  finder = Optics { field: 10.0, limit: 5.0 + F64(seed % 4) }
  scope = if has_finder {
    scope_with(field: 6.0 + F64(seed % 5), limit: 8.5, finder: finder)
  } else {
    scope_with(field: 10.0, limit: 8.0)
  }

  (Sky(stars, targets), horizon, scope)
}

// A sky for a finder, on January's night. Only the finder leads from Lead to Gate, and only the
// eyepiece from there to Goal, by Step. A longer way goes by Bridge, Side, Upper and Lower. Sinker
// is beside West, and sets at 8:54 PM. The stars in `without` are left out.
pub fn finder_catalog(without: List<Text> = []) -> Text {
  whole = """
    name,ra,dec,mag,type
    Lead,60,0,2
    Link,57.6,0,7
    Gate,55.2,0,6
    Bridge,56.4,1.3,7.5
    Side,54.5,1.6,7.5
    Step,54.85,0.2,10
    Upper,54.5,1.2,10
    Lower,54.5,0.8,10
    West,326,20,2
    Goal,54.5,0.4,9,galaxy
    Sinker,325.7,20,9,galaxy
    """

  whole.lines().filter(line => not without.has(line.cut(',').0)).join("\n")
}

pub fn finder_sky(without: List<Text> = []) -> Sky {
  reading = rows.read(finder_catalog(without), :degrees)
  Sky(reading.stars, reading.targets)
}

pub fn goal() -> Target { finder_sky().targets[0] }

pub fn sinker() -> Target { finder_sky().targets[1] }

// The chain is Lead and Gate in the finder, and then Gate and Goal in the eyepiece.
pub fn finder_hunt_at(step: Size) -> Hunt {
  hunt_after(step, finder_sky(), january_at("20:00"), goal())
}

// Takes a time in UTC, such as "20:00", on the night of 8 January 2027. One before noon is on the
// next morning.
pub fn january_minute(time: Str) -> Minute {
  day = if time < "12:00" { 9 } else { 8 }
  at("2027-01-0{day}T{time}")
}

pub fn january_at(time: Str, scope: Scope = with_finder, clouds: [Cloud] = []) -> Conditions {
  Conditions(forty_five_north, Horizon.level(10), scope, january_minute(time), clouds)
}

// The name of each view, in brackets if it's the finder's.
pub fn views(chain: Chain) -> Text {
  chain.hops
    .map(hop => {
      name = hop.key_star()?.name else chain.target.name
      if hop.instrument == :finder { "[{name}]" } else { name }
    })
    .join(" ")
}
