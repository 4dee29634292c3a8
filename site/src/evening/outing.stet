// One time out at the telescope: the hunt that's under way, the clouds that she has reported, and
// what becomes of a target that she can't reach.
import /site/src/hopping/conditions { Cloud, Conditions }
import /site/src/hopping/hunt { Change, Hunt }
import /site/src/hopping/route { Obstacle }
import /site/src/sky/bodies { Target }
import /site/src/sky/earth { Minute }
import /site/src/sky/sky { Sky }
import /site/src/sky/sphere { Vector }

pub const cloud_minutes = 15
pub const put_off_minutes = 30

// `conditions` has no clouds, since an outing keeps those. `candidates` is in order of preference.
pub data Situation { conditions: Conditions, candidates: List<Target>, dawn: Minute }

pub type Outing {
  pub readonly hunt: Hunt? = none,
  // The hunt that she has just finished, until she starts another.
  pub readonly finished: Hunt? = none,
  pub readonly clouds: List<Cloud> = [],
  // Why the hunt isn't what it was, until she next moves on.
  pub readonly news: Text = "",
  put_off: Map<Text, Minute> = Map(),
}

pub fn Outing.new() -> Outing { Outing {} }

// The target whose own view she has come to.
pub fn Outing.reached(self) -> Text? {
  if @hunt is some(hunt) and hunt.is_at_target() { hunt.chain.target.name } else { none }
}

pub fn Outing.conditions(self, clear: Conditions) -> Conditions {
  Conditions(clear.place, clear.horizon, clear.scope, clear.minute, @clouds)
}

// Whether any chain that she has was checked as things are now, and not as they were.
spec fn Outing.is_current(self, now: Situation) -> Bool {
  if @hunt is some(hunt) {
    seen = hunt.chain.conditions
    identical(seen.place, now.conditions.place)
      and identical(seen.horizon, now.conditions.horizon)
      and identical(seen.scope, now.conditions.scope)
      and seen.minute == now.conditions.minute
      and identical(seen.clouds, @clouds.filter(cloud => seen.minute < cloud.until))
  } else {
    true
  }
}

// Whether she's on the hunt that she was on, changed only as a hunt may be, or has moved on from
// it.
spec fn Outing.carries_on_from(self, before: Hunt?, sky: Sky, now: Situation) -> Bool {
  earlier = before else return @hunt is none
  @has_moved_on_from(earlier.chain.target, sky, now)
    or (@hunt is some(hunt)
      and identical(hunt.chain.target, earlier.chain.target)
      and hunt.avoided.size >= earlier.avoided.size
      and identical(hunt.avoided[..earlier.avoided.size], earlier.avoided)
      and any change: Change { hunt.comes_from(earlier, change) })
}

// Whether she's at the start of a hunt for another target, or else no other can be reached.
spec fn Outing.has_moved_on_from(self, left: Target, sky: Sky, now: Situation) -> Bool {
  if @hunt is some(hunt) {
    hunt.chain.target.name != left.name and hunt.step == 0 and hunt.retreat is none
  } else {
    every target in now.candidates { target.name == left.name or @rules_out(target, sky, now) }
  }
}

spec fn Outing.rules_out(self, target: Target, sky: Sky, now: Situation) -> Bool {
  @puts_off(target, now.conditions.minute)
    or Hunt.start(sky, @conditions(now.conditions), target) fails
}

// Until when each target has been put off, or will be under a cloud.
pub fn Outing.waits(self, targets: [Target]) -> Map<Text, Minute> {
  // No cloud shortens the wait of a target that's put off.
  claim every name, until in @put_off { result.get(name) is some(wait) and wait >= until }

  var waits = @put_off
  for target in targets {
    for cloud in @clouds.filter(cloud => cloud.covers(target.at)) {
      waits[target.name] = max(waits.get(target.name) else cloud.until, cloud.until)
    }
  }

  waits
}

// A target that she picks herself is tried even if it was put off. If it can't be reached, any hunt
// that's under way goes on.
pub fn Outing.begin(edit self, sky: Sky, now: Situation, target: Target) fails Obstacle {
  claim if succeeds {
    @is_current(now) and identical(@hunt?.chain.target, some(target))
  } else {
    identical(self, old self)
  }

  claim identical(@clouds, old @clouds)
  claim succeeds == (Hunt.start(sky, @conditions(now.conditions), target) succeeds)

  @hunt = Hunt.start(sky, @conditions(now.conditions), target)
  _ = @put_off.swap_remove(target.name)
  @finished = none
  @news = ""
}

// A hunt for the first candidate that she can reach by dawn. If there's none, one that would take
// longer may still be worth a glimpse.
pub fn Outing.next_hunt(self, sky: Sky, now: Situation) -> Hunt? {
  claim if result is some(hunt) {
    hunt.step == 0 and hunt.retreat is none and any target in now.candidates {
      hunt.is_for(target, @conditions(now.conditions))
        and not @puts_off(target, now.conditions.minute)
    }
  } else {
    every target in now.candidates { @rules_out(target, sky, now) }
  }

  // It's never one that would run past dawn, if another wouldn't.
  claim if result is some(hunt) and not ends_by_dawn(hunt, now) {
    every target in now.candidates {
      if Hunt.start(sky, @conditions(now.conditions), target) returns other {
        @puts_off(target, now.conditions.minute) or not ends_by_dawn(other, now)
      }
    }
  }

  var glimpse: Hunt? = none
  for target in now.candidates {
    if @puts_off(target, now.conditions.minute) { continue }
    hunt = Hunt.start(sky, @conditions(now.conditions), target) catch _ { continue }
    if ends_by_dawn(hunt, now) { return hunt }
    if glimpse is none { glimpse = hunt }
  }

  glimpse
}

fn ends_by_dawn(hunt: Hunt, now: Situation) -> Bool {
  now.conditions.minute + hunt.chain.hops.size <= now.dawn
}

fn Outing.puts_off(self, target: Target, minute: Minute) -> Bool {
  @put_off.get(target.name) is some(until) and minute < until
}

pub fn Outing.advance(edit self) {
  claim identical(@hunt?.chain, old @hunt?.chain) and identical(@clouds, old @clouds)

  if edit @hunt is some(hunt) { hunt.advance() }
  @news = ""
}

pub fn Outing.go_to_previous_step(edit self) {
  claim identical(@hunt?.chain, old @hunt?.chain) and identical(@clouds, old @clouds)

  if edit @hunt is some(hunt) { hunt.go_to_previous_step() }
  @news = ""
}

pub fn Outing.go_on_from(edit self, position: Size) {
  // The hunt goes on, so it's neither finished nor given up.
  claim if old @hunt is some(before) and before.is_moved_by(position) {
    @hunt is some(hunt)
      and hunt.has_left(position, before)
      and identical(self, Outing { ..old self, hunt, news: "" })
  } else {
    identical(self, old self)
  }

  if edit @hunt is some(hunt) and hunt.go_on_from(position) { @news = "" }
}

pub fn Outing.finish(edit self) {
  claim @hunt is none and identical(@clouds, old @clouds)

  hunt = @hunt.take() else return
  @news = found_news(hunt.chain.target.name)
  @finished = hunt
}

// She says that she found this target, which may not be the one that she's hunting.
pub fn Outing.hear_of_find(edit self, name: Str) {
  claim if old @hunt is some(hunt) and hunt.chain.target.name != name {
    identical(self, old self)
  } else {
    @hunt is none
  }

  if @hunt is none { @news = found_news(name) }
  if @hunt?.chain.target.name == name { @finish() }
}

fn found_news(name: Str) -> Text { "You found {name}." }

pub fn Outing.skip(edit self, sky: Sky, now: Situation) {
  claim @is_current(now) and identical(@clouds, old @clouds)
  claim if old @hunt is some(hunt) { @has_moved_on_from(hunt.chain.target, sky, now) }

  name = copy (@hunt else return).chain.target.name
  @put_off[name] = now.conditions.minute + put_off_minutes
  @move_on(sky, now, "{name} is put off for {put_off_minutes} minutes.")
}

pub fn Outing.get_lost(edit self, sky: Sky, now: Situation) {
  claim @is_current(now)
    and @carries_on_from(old @hunt, sky, now)
    and identical(@clouds, old @clouds)

  // She's never left looking for the view that she couldn't find.
  claim if @hunt is some(hunt) { hunt.step == 0 or hunt.retreat is not none }
  claim if @hunt is some(hunt)
      and old @hunt is some(before)
      and hunt.chain.target.name == before.chain.target.name {
    identical(hunt.avoided, before.avoided + [before.doubtful_place()])
      and (hunt.comes_from(before, :backed_up) or hunt.comes_from(before, :started_over))
  }

  var hunt = @hunt else return
  change = hunt.get_lost(sky, @conditions(now.conditions)) catch _ {
    name = hunt.chain.target.name
    @put_off[name] = now.conditions.minute + put_off_minutes
    return @move_on(sky, now, "There's no other way to {name} just now.")
  }

  (@hunt, @news) = (hunt, "No harm done. {what_changed(change)}")
}

// A cloud is over the view that she's looking for. Each one that she has already met nearby makes
// this one larger, since they're probably all the same cloud.
pub fn Outing.meet_cloud(edit self, sky: Sky, now: Situation) {
  claim @is_current(now)
    and @carries_on_from(old @hunt, sky, now)
    and @remembers(old @clouds, now.conditions.minute)
  claim if old @hunt is some(hunt) {
    any cloud in @clouds {
      identical(cloud.center, hunt.chain.hops[hunt.step].center())
        and cloud.until == now.conditions.minute + cloud_minutes
    }
  }

  hunt = @hunt else return
  sought = hunt.chain.hops[hunt.step]
  (center, optics) = (sought.center(), now.conditions.scope.optics(sought.instrument))
  nearby = hunt.chain.conditions.clouds.count(cloud => {
    cloud.center.is_within(cloud.radius + 2.0 * optics.field, center)
  })

  @add_cloud(sky, now, center, optics.radius() * F64(1 + 2 * nearby))
}

pub fn Outing.add_cloud(edit self, sky: Sky, now: Situation, center: Vector, radius: F64) {
  claim @is_current(now)
    and @carries_on_from(old @hunt, sky, now)
    and @remembers(old @clouds, now.conditions.minute)
  claim any cloud in @clouds {
    identical(cloud.center, center)
      and identical(cloud.radius, radius)
      and cloud.until == now.conditions.minute + cloud_minutes
  }

  minute = now.conditions.minute
  @clouds.retain(cloud => minute < cloud.until)
  @clouds.push(Cloud { center, radius, until: minute + cloud_minutes })
  @keep_up(sky, now, "Cloud noted.")
}

// Whether it has each of these clouds that was reported by this minute, and whose time isn't up.
spec fn Outing.remembers(self, clouds: [Cloud], minute: Minute) -> Bool {
  every cloud in clouds {
    if minute < cloud.until <= minute + cloud_minutes {
      any kept in @clouds { identical(kept, cloud) }
    }
  }
}

pub fn Outing.clear_clouds(edit self, sky: Sky, now: Situation) {
  claim @is_current(now) and @carries_on_from(old @hunt, sky, now) and @clouds.is_empty()

  @clouds.clear()
  @keep_up(sky, now)
}

// Brings the hunt up to date with the time, her settings and the clouds.
pub fn Outing.keep_up(
  edit self,
  sky: Sky,
  now: Situation,
  cause: Str = "A star on the way is no longer in sight.",
) {
  claim @is_current(now) and @carries_on_from(old @hunt, sky, now)
  claim identical(
    @clouds,
    (old @clouds).filter(cloud => cloud.until <= now.conditions.minute + cloud_minutes),
  )
  claim if old @hunt is some(before) and before.is_still_good(@conditions(now.conditions)) {
    @hunt is some(hunt) and hunt.comes_from(before, :unchanged)
  }

  @forget_the_future(now.conditions.minute)
  var hunt = @hunt else return
  change = hunt.adapt(sky, @conditions(now.conditions)) catch obstacle {
    return @move_on(sky, now, explain(obstacle, hunt.chain.target.name))
  }

  @hunt = hunt
  if change != :unchanged { @news = "{cause} {what_changed(change)}" }
}

// A rehearsal's clock can be wound back, to before a cloud came or a target was put off.
fn Outing.forget_the_future(edit self, minute: Minute) {
  @clouds.retain(cloud => cloud.until <= minute + cloud_minutes)
  @put_off.retain((_, until) => until <= minute + put_off_minutes)
}

fn Outing.move_on(edit self, sky: Sky, now: Situation, reason: Str) {
  claim @is_current(now) and identical(@clouds, old @clouds)
  claim if old @hunt is some(hunt) { @has_moved_on_from(hunt.chain.target, sky, now) }

  left = copy @hunt?.chain.target.name
  others = now.candidates.filter(target => target.name != left)
  @hunt = @next_hunt(sky, Situation { ..now, candidates: others })
  @news = if @hunt is some(hunt) { "{reason} On to {hunt.chain.target.name}." } else { reason }
}

pub fn explain(obstacle: Obstacle, name: Str) -> Text {
  match obstacle {
    :daylight => "The Sun is up."
    :below_horizon => "{name} is below your horizon."
    :clouded => "A cloud covers {name}."
    :sets_too_soon => "{name} will set before you can reach it."
    :no_chain => "No chain of stars leads to {name} just now."
  }
}

table what_changed(change: Change) -> Str {
  :unchanged    => ""
  :rerouted     => "This step stays the same, and the chain after it is new."
  :backed_up    => "Back up, and we'll take another way."
  :started_over => "We'll start again, on another chain."
}
