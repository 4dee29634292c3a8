// Plays whole evenings at random, and checks what she's told against a record of what she did. The
// geometry here is its own, since the proofs share theirs with the code.
import random
import /site/src/eyepiece/chart { Leg }
import /site/src/eyepiece/lens { Orientations }
import /site/src/eyepiece/words { directions }
import /site/src/hopping/chain { Hop }
import /site/src/hopping/conditions { Conditions, Instrument, Optics, Scope }
import /site/src/hopping/hunt { Hunt }
import /site/src/samples { forty_five_north, midnight, with_finder }
import /site/src/sky/bodies { Star }
import /site/src/sky/cells
import /site/src/sky/earth { Minute }
import /site/src/sky/horizon { Horizon }
import /site/src/sky/sky { Sky }
import /site/src/sky/sphere { Vector }
import ./outing { Outing, Situation }

const invented = Sky.invented(3)

// The sidereal time at the samples' midnight, and how far the sky turns in a minute.
const meridian_at_midnight = 0.1146
const degrees_a_minute = 0.2506845

// How far a direction is above the skyline, by the textbook's formulas in the hour angle.
fn clearance(direction: Vector, horizon: Horizon, minute: Minute) -> F64 {
  meridian = meridian_at_midnight + degrees_a_minute * F64(minute - midnight())
  hour_angle = meridian.to_radians() - direction.y.atan2(direction.x)
  (latitude, declination) = (forty_five_north.latitude.to_radians(), direction.z.asin())
  sine = latitude.sin() * declination.sin() + latitude.cos() * declination.cos() * hour_angle.cos()
  from_south =
    hour_angle.sin().atan2(hour_angle.cos() * latitude.sin() - declination.tan() * latitude.cos())
  eighths = (from_south.to_degrees() + 180.0) / 45.0
  point = eighths.floor().to_int_clamped(0, 8)
  past = eighths - F64(point)
  skyline =
    (1.0 - past) * F64(horizon.heights[point % 8]) + past * F64(horizon.heights[(point + 1) % 8])
  sine.asin().to_degrees() - skyline
}

fn apart(one: Vector, other: Vector) -> F64 {
  chord = (one.x - other.x).hypot(one.y - other.y).hypot(one.z - other.z)
  2.0 * (chord / 2.0).asin().to_degrees()
}

type Evening {
  outing: Outing = Outing(),
  minute: Minute = midnight() - 200,
  horizon: Horizon = Horizon.level(10),
  scope: Scope = Scope {},
  // If so, she turns it on and off as the evening goes by.
  owns_a_finder: Bool = false,
  // These are the centers of the views that she has said she sees, on the way to this target.
  recognized: List<(Vector, Instrument)> = [],
  // Each is the center and the radius of a view that was clouded, and the minute when she said so.
  reported: List<(Vector, F64, Minute)> = [],
  retreats: Int = 0,
  first_views: Int = 0,
  changes: Int = 0,
  jumps: Int = 0,
}

// The field and the limit that she entered for a view's instrument.
fn Evening.optics(self, hop: Hop) -> (F64, F64) {
  if hop.instrument == :eyepiece { return (@scope.eyepiece.field, @scope.eyepiece.limit) }
  expect @scope.has_finder
  (@scope.finder.field, @scope.finder.limit)
}

// The lowest targets come first, so that stars often set on the way.
fn Evening.situation(self) -> Situation {
  conditions = Conditions(forty_five_north, @horizon, @scope, @minute)
  up = invented.targets.filter(target => conditions.is_up(target.at))
  Situation {
    conditions,
    candidates: up.sorted_by(target => clearance(target.at, @horizon, @minute + 20).abs()),
    dawn: midnight() + 290,
  }
}

fn Evening.act(edit self, choice: Int, amount: Int) {
  hunt = copy @outing.hunt else {
    @recognized.clear()
    @minute += 1
    now = @situation()
    if @scope.has_finder { @expect_the_finder_to_cost_nothing(now) }
    target = @outing.next_hunt(invented, now)?.chain.target else return
    return @outing.begin(invented, now, target) catch _ { panic("it was offered") }
  }

  sought = hunt.chain.hops[hunt.step]
  match choice {
    0..=3 => {
      @recognized.push((sought.center(), sought.instrument))
      if hunt.is_at_target() { @outing.finish() } else { @outing.advance() }
    }
    4 => @outing.go_to_previous_step()
    5 => @outing.get_lost(invented, @situation())
    6 => {
      @reported.push((sought.center(), @optics(sought).0 / 2.0, @minute))
      @outing.meet_cloud(invented, @situation())
    }
    7 => @outing.skip(invented, @situation())
    13 | 14 => @press(hunt, amount % hunt.chain.hops.size)
    else => {
      @change_things(choice, amount)
      @outing.keep_up(invented, @situation())
    }
  }

  if @outing.hunt?.chain.target != hunt.chain.target { @recognized.clear() }
}

// A press does nothing on the target's own view, or where there's no time to go on from.
fn Evening.press(edit self, before: Hunt, position: Size) {
  @outing.go_on_from(position)
  after = @outing.hunt else panic("a press ended the hunt")
  if after == before { return }
  expect after.chain == before.chain and after.step == position + 1 and after.retreat is none
  pressed = before.chain.hops[position]
  @recognized.push((pressed.center(), pressed.instrument))
  if position > before.step { @jumps += 1 }
}

fn Evening.change_things(edit self, choice: Int, amount: Int) {
  match choice {
    8 => @horizon.heights[amount % 8] = 5 * amount
    9 if @owns_a_finder => @scope = Scope {
      eyepiece: Optics { field: 1.0 + 0.1 * F64(amount % 4), limit: 11.0 - 0.1 * F64(amount) },
      has_finder: amount % 3 != 0,
      finder: Optics { field: 4.5 + 0.5 * F64(amount), limit: 8.5 - 0.2 * F64(amount % 7) },
    }
    9 => @scope = Scope {
      eyepiece: Optics { field: 2.5 + 0.5 * F64(amount), limit: 10.0 - 0.1 * F64(amount) },
      naked_eye: 4.0 - 0.5 * F64(amount % 5),
    }
    else => @minute += amount
  }
}

// The first candidates are about to set, which is when the change's minute could cost her one.
fn Evening.expect_the_finder_to_cost_nothing(self, now: Situation) {
  without = Situation {
    ..now,
    conditions: Conditions(
      forty_five_north,
      @horizon,
      Scope { ..@scope, has_finder: false },
      @minute,
    ),
  }

  for target in now.candidates[..min(now.candidates.size, 3)] {
    (copy @outing).begin(invented, without, target) catch _ { continue }
    (copy @outing).begin(invented, now, target) catch _ { panic("the finder cost her a target") }
  }
}

fn Evening.expect_in_sight(self, star: Star, view: Hop) {
  (field, limit) = @optics(view)
  expect star.magnitude <= limit and apart(star.at, view.center()) <= field / 2.0 + 1e-6
  expect invented.stars_in(cells.containing(star.at), star.magnitude).has(star)
  expect clearance(star.at, @horizon, @minute) > -0.01
  expect @reported.all(
    ((cloud, radius, when)) => @minute >= when + 15 or apart(star.at, cloud) >= radius - 1e-6
  )
}

fn Evening.expect_the_rules(edit self, hunt: Hunt) {
  hops = hunt.chain.hops
  for i, hop in hops {
    for star in hop.figure() { @expect_in_sight(star, hop) }
    if i == 0 { continue }
    link = hop.link else panic("a hop has no shared star")
    for view in [hops[i - 1], hop] { @expect_in_sight(link, view) }
    if hop.instrument != hops[i - 1].instrument {
      expect hop.instrument == :eyepiece and hop.center() == hops[i - 1].center()
    }
  }

  expect clearance(hunt.chain.target.at, @horizon, @minute + hops.size - hunt.step) > -0.01

  said = directions(Leg(invented, hunt, Orientations {}), hunt.chain.conditions).spoken()
  instrument = hops[hunt.step].instrument
  expect said.contains("the {instrument.name}") == @scope.has_finder
  if said.contains("center of the finder") { @changes += 1 }
  if said.contains("Aim the telescope") {
    magnitude = hops[0].figure()[0].magnitude
    expect magnitude <= @scope.naked_eye and said.contains("of magnitude {magnitude.to_fixed(1)}.")
    @first_views += 1
  }

  if said.contains("a view that you know") {
    expect @recognized.has((hops[hunt.step].center(), instrument))
    @retreats += 1
  }
}

fn play(seed: Int, owns_a_finder: Bool, presses: Bool = false) -> Evening {
  var evening = Evening { owns_a_finder, scope: if owns_a_finder { with_finder } else { Scope {} } }
  var rng = random.new(seed)
  for _ in 0..80 {
    evening.act(rng.below(if presses { 15 } else { 13 }), rng.below(12))
    if copy evening.outing.hunt is some(hunt) { evening.expect_the_rules(hunt) }
  }

  evening
}

test "these evenings back her up and start her afresh, and keep every rule" {
  set_time_limit(120s)
  owns_a_finder = each(false, true)
  evenings = List.filled_by(6, seed => play(seed, owns_a_finder))
  expect (evenings.sum(evening => evening.changes) >= 10) == owns_a_finder
  expect evenings.sum(evening => evening.retreats) >= 10
  expect evenings.sum(evening => evening.first_views) >= 10
}

test "so do these, in which she jumps over views by pressing later ones" {
  set_time_limit(5m)
  owns_a_finder = each(false, true)
  evenings = List.filled_by(12, seed => play(seed, owns_a_finder, presses: true))
  expect evenings.sum(evening => evening.jumps) >= 20
  expect evenings.sum(evening => evening.retreats) >= 20
}

test "any evening keeps every rule" (seed: u32) {
  set_time_limit(120s)
  _ = play(seed, false)
}

test "so does any evening with a finder" (seed: u32) {
  set_time_limit(5m)
  _ = play(seed, true)
}
