// Following one chain to its target, and finding another when that one fails her.
import /site/src/sky/bodies { Target }
import /site/src/sky/sky { Sky }
import /site/src/sky/sphere { Vector }
import ./chain { Chain, Hop, Sighting, is_chain, unbroken_from }
import ./conditions { Conditions, Instrument }
import ./pattern { compose }
import ./route { History, Obstacle, Route, find_route, keeps_away, obstacle_at }
import ./search { Loss }

// How a hunt had to change.
pub type Change = unchanged | rerouted | backed_up | started_over

pub type Hunt {
  pub readonly chain: Chain,
  // This is the view that she's looking for. She has passed those before it.
  pub readonly step: Size = 0,
  // While she's backing up to that view, this is where she's coming from.
  pub readonly retreat: Vector? = none,
  // These are the places where she has been lost.
  pub readonly avoided: List<Loss> = [],
  // These are the views that she has said she sees. One that she only jumped over isn't among them.
  pub readonly recognized: List<Sighting> = [],
  // These finder views led to the chain, which has since dropped them. She may yet back up to one.
  left_behind: List<Hop> = [],
}
  claim @step < @chain.hops.size
  // She's only told to aim by eye at a star that's bright enough for that.
  claim if @step == 0 and @retreat is none { @chain.hops[0].is_a_way_in(@chain.conditions) }
  // She's only backed up to a view that she has said she sees.
  claim if @retreat is not none { @recognizes(@chain.hops[@step]) }
  // However long she has had this chain, its target stays up for a minute for each view that's
  // left.
  claim @chain.outlasts(@chain.hops.size - @step)

pub fn Hunt.start(sky: Sky, conditions: Conditions, target: Target) -> Hunt fails Obstacle {
  claim if succeeds {
    result.step == 0 and result.retreat is none and result.is_for(target, conditions)
  }

  claim succeeds == (find_route(sky, conditions, target) succeeds)
  claim if succeeds { result.recognized.is_empty() }

  Hunt { chain: find_route(sky, conditions, target).chain }
}

pub spec fn Hunt.is_for(self, target: Target, conditions: Conditions) -> Bool {
  identical(@chain.target, target) and identical(@chain.conditions, conditions)
}

// Whether two views differ at most in their patterns and their shared stars. The claims go by this
// to say that a chain has kept a view. It's stricter than having the same `Sighting`, since it
// tells apart two stars at one place, which may differ in name and brightness.
spec fn have_the_same_aim(one: Hop, other: Hop) -> Bool {
  identical(one.aim, other.aim) and one.instrument == other.instrument
}

// This counts a view that she jumped over, and one that she's backing up to.
spec fn Hunt.has_come_as_far_as(self, view: Hop) -> Bool {
  @had_before_step(@views_come_to(), view)
}

spec fn Hunt.had_before_step(self, step: Int, view: Hop) -> Bool {
  (any i in 0..step { have_the_same_aim(@chain.hops[i], view) })
    or any hop in @left_behind { have_the_same_aim(hop, view) }
}

spec fn Hunt.views_come_to(self) -> Int {
  if @retreat is none { @step } else { @step + 1 }
}

// What each kind of change promises her, when the hunt was `before`.
pub spec fn Hunt.comes_from(self, before: Hunt, change: Change) -> Bool {
  sought = @chain.hops[@step]
  is_on_the_same_step = have_the_same_aim(sought, before.chain.hops[before.step])
    and identical(@retreat, before.retreat)

  // No view counts as one that she has come to unless it already did.
  (every i in 0..@views_come_to() { before.has_come_as_far_as(@chain.hops[i]) })
    and (every hop in @left_behind { before.has_come_as_far_as(hop) })
    and identical(@recognized, before.recognized)
    and match change {
      :unchanged =>
        is_on_the_same_step and @chain.hops.size - @step == before.chain.hops.size - before.step
      :rerouted => is_on_the_same_step and keeps_away(@chain, @step + 1, @avoided)
      :backed_up => @retreat is not none
        and before.had_before_step(before.step, sought)
        and keeps_away(@chain, @step + 1, @avoided)
      :started_over => @step == 0 and @retreat is none and keeps_away(@chain, 0, @avoided)
    }
}

// Whether she has said that she sees this view.
fn Hunt.recognizes(self, view: Hop) -> Bool { @recognized.has(view.sighting()) }

pub fn Hunt.is_at_target(self) -> Bool { @step == @chain.hops.size - 1 }

// What she looks through for the view that she's looking for.
pub fn Hunt.instrument(self) -> Instrument { @chain.hops[@step].instrument }

pub fn Hunt.advance(edit self) {
  claim identical(@chain, old @chain) and @step == min(old @step + 1, @chain.hops.size - 1)
  claim identical(@avoided, old @avoided)
  claim if (old self).is_at_target() {
    identical(self, old self)
  } else {
    @has_left(old @step, old self)
  }

  if not @is_at_target() { @leave_from(@step) }
}

// Whether she's on the step that leaves from this view, which is the only one that she has newly
// recognized, and all else is as it was.
pub spec fn Hunt.has_left(self, position: Int, before: Hunt) -> Bool {
  @step == position + 1
    and @retreat is none
    and identical(@recognized, before.recognized + [before.chain.hops[position].sighting()])
    and identical(@chain, before.chain)
    and identical(@avoided, before.avoided)
    and identical(@left_behind, before.left_behind)
}

fn Hunt.leave_from(edit self, position: Size) {
  proved require position < @chain.hops.size - 1
    and @chain.outlasts(@chain.hops.size - position - 1)

  @recognized.push(@chain.hops[position].sighting())
  (@step, @retreat) = (position + 1, none)
}

// A step can't be taken back once there's no time to take it again, or if that would back her up to
// a view that she jumped over.
pub fn Hunt.can_go_to_previous_step(self) -> Bool {
  @step > 0
    and @chain.has_time_from(@step - 1)
    and (not @must_back_up_to_previous_step() or @recognizes(@chain.hops[0]))
}

// If the view that she began with has gone, the first that's left may be too faint to aim at, so
// she backs up to it instead.
fn Hunt.must_back_up_to_previous_step(self) -> Bool {
  @step == 1 and not @chain.hops[0].is_a_way_in(@chain.conditions)
}

// This is "Previous step". Unlike `back_up`, it keeps the chain.
pub fn Hunt.go_to_previous_step(edit self) {
  claim identical(@chain, old @chain) and identical(@avoided, old @avoided)
  claim @views_come_to() <= (old self).views_come_to() and identical(@recognized, old @recognized)
  claim @step
    == if old @step > 0
        and @chain.outlasts(@chain.hops.size - old @step + 1)
        and (old @step > 1
          or @chain.hops[0].is_a_way_in(@chain.conditions)
          or @recognizes(@chain.hops[0])) {
            old @step - 1
          } else {
            old @step
          }

  if not @can_go_to_previous_step() { return }
  @retreat = if @must_back_up_to_previous_step() { @whereabouts() } else { none }
  @step -= 1
}

// The position of the view that she's leaving. She has none at the start, or while backing up.
pub fn Hunt.view_in_hand(self) -> Size? {
  if @step > 0 and @retreat is none { @step - 1 } else { none }
}

// No step leaves from the target's own view, and she can't go back further than there's time for.
pub fn Hunt.can_go_on_from(self, position: Size) -> Bool {
  position < @chain.hops.size - 1 and @chain.has_time_from(position + 1)
}

pub spec fn Hunt.is_moved_by(self, position: Int) -> Bool {
  views_left = @chain.hops.size - position - 1
  views_left > 0 and @chain.outlasts(views_left) and (@step != position + 1 or @retreat is not none)
}

// She has this view of the chain now, whether it was ahead of her or behind. Returns whether that
// changed anything.
pub fn Hunt.go_on_from(edit self, position: Size) -> Bool {
  claim result == (old self).is_moved_by(position)
  claim if result { @has_left(position, old self) } else { identical(self, old self) }

  // A view that she has yet to find is never refused, unless it's the target's.
  claim if old @step <= position < @chain.hops.size - 1 { result }

  if position == @view_in_hand() or not @can_go_on_from(position) { return false }
  @leave_from(position)
  true
}

// Roughly where the telescope is pointing.
fn Hunt.whereabouts(self) -> Vector { @retreat else @chain.hops[@step].center() }

// This is the view that she's looking for, or the one before if that's the target's.
pub spec fn Hunt.doubtful_place(self) -> Loss {
  hop = @chain.hops[max(min(@step, @chain.hops.size - 2), 0)]
  Loss { at: hop.center(), instrument: hop.instrument }
}

// She can't find the view that she's looking for, so the new chain keeps away from it. A target's
// own view can't be avoided, and is approached from another one instead.
pub fn Hunt.get_lost(edit self, sky: Sky, conditions: Conditions) -> Change fails Obstacle {
  claim if succeeds {
    @is_for(old @chain.target, conditions) and @comes_from(old self, result)
  }

  claim if succeeds { result is :backed_up | :started_over }

  // The place is added to those that every later chain of this hunt keeps away from.
  claim identical(@avoided, old @avoided + [(old self).doubtful_place()])

  doubtful = @chain.hops[if @is_at_target() { max(@step - 1, 0) } else { @step }]
  @avoided.push(Loss { at: doubtful.center(), instrument: doubtful.instrument })
  @back_up(sky, conditions, @redrawn_hops(sky, conditions), @chain.hops[@step].center())
}

pub spec fn Hunt.is_still_good(self, conditions: Conditions) -> Bool {
  is_chain(@chain.hops, @chain.target, conditions)
    and @chain.hops[0].is_a_way_in(conditions)
    and conditions.is_up_through(conditions.minute + @chain.hops.size - @step, @chain.target.at)
}

// Carries on under new conditions, changing as little as it can.
pub fn Hunt.adapt(edit self, sky: Sky, conditions: Conditions) -> Change fails Obstacle {
  claim if succeeds {
    @is_for(old @chain.target, conditions) and @comes_from(old self, result)
  }

  claim identical(@avoided, old @avoided)

  // A chain that's still good in every way is never taken from her.
  claim if (old self).is_still_good(conditions) { succeeds and result == :unchanged }

  if obstacle_at(conditions, @chain.target) is some(obstacle) { fail obstacle }
  hops = @redrawn_hops(sky, conditions)
  if @step == 0 and @retreat is none and not hops[0].is_a_way_in(conditions) {
    return @back_up(sky, conditions, hops, @whereabouts())
  }

  // In the middle of a hop, she still needs the view that she's leaving.
  needed = if @retreat is none { max(@step - 1, 0) } else { @step }
  first = unbroken_from(hops, conditions)
  if first <= needed and Chain.checked(hops[first..], conditions) is some(chain) {
    if not chain.has_time_from(@step - first) { fail Obstacle.sets_too_soon }
    left_behind = @finder_views(@left_behind.size + first)
    self = Hunt { ..self, chain, step: @step - first, left_behind }
    return :unchanged
  }

  trail = @trail(sky, conditions, hops[..@step + 1])
  if unbroken_from(trail, conditions) > @left_behind.size + needed {
    return @back_up(sky, conditions, hops, @whereabouts())
  }

  route = find_route(sky, conditions, @chain.target, @history(trail))
  if route.dropped + route.kept < trail.size {
    return @take_route_from_behind(route, trail, @whereabouts())
  }

  @take_route_from_here(route, trail)
}

// Finds a new way on from the last view that she recognized and can still see.
fn Hunt.back_up(edit self, sky: Sky, conditions: Conditions, hops: [Hop], from: Vector) -> Change
    fails Obstacle {
  proved require @has_the_views_of(hops)
  claim identical(@avoided, old @avoided)
  claim if succeeds { @is_for(old @chain.target, conditions) } else { identical(self, old self) }
  claim if succeeds {
    result is :backed_up | :started_over and @comes_from(old self, result)
  }

  passed = @trail(sky, conditions, hops[..@step])
  last_seen = passed.find_last_where(hop => @recognizes(hop) and hop.is_visible(conditions)) else -1
  trail = passed[..last_seen + 1]
  route = find_route(sky, conditions, @chain.target, @history(trail))
  @take_route_from_behind(route, trail, from)
}

fn Hunt.history(self, trail: [Hop]) -> History {
  History { trail, avoided: @avoided, recognized: @recognized }
}

// Takes a route that leaves from a view that she has passed, or from a fresh start.
fn Hunt.take_route_from_behind(edit self, route: Route, trail: [Hop], from: Vector) -> Change {
  proved require @can_take(route, trail)
  proved require route.kept == 0 or route.dropped + route.kept <= @left_behind.size + @step
  proved require route.kept == 0 or @recognizes(trail[route.dropped + route.kept - 1])
  claim identical(@chain, route.chain) and identical(@avoided, old @avoided)
  claim result is :backed_up | :started_over and @comes_from(old self, result)

  prove every i in 0..route.kept { @had_before_step(@step, route.chain.hops[i]) }

  @follow(route, from, :backed_up)
}

// Takes a route that leaves from the view that she's looking for, or from a fresh start.
fn Hunt.take_route_from_here(edit self, route: Route, trail: [Hop]) -> Change {
  proved require @can_take(route, trail)
  proved require route.kept == 0 or route.dropped + route.kept == @left_behind.size + @step + 1
  proved require route.chain.hops[0].is_a_way_in(route.chain.conditions)
    or route.kept > 1
    or @retreat is not none
  claim identical(@chain, route.chain) and identical(@avoided, old @avoided)
  claim @comes_from(old self, result)

  prove every i in 0..route.kept {
    (i == route.kept - 1 and @retreat is none) or @has_come_as_far_as(route.chain.hops[i])
  } by {
    if i < route.kept - 1 or @retreat is not none {
      @has_passed(trail, route.dropped + i, @views_come_to())
    }
  }

  @follow(route, copy @retreat, :rerouted)
}

spec fn Hunt.can_take(self, route: Route, trail: [Hop]) -> Bool {
  @is_trail(trail)
    and route.is_sound(route.chain.conditions, route.chain.target, @history(trail))
    and route.ends_before_setting()
}

fn Hunt.follow(edit self, route: Route, retreat: Vector?, change: Change) -> Change {
  require route.kept < route.chain.hops.size
  proved require route.ends_before_setting()
  proved require route.chain.hops[0].is_a_way_in(route.chain.conditions)
    or route.kept > 1
    or (route.kept == 1 and retreat is not none)
  proved require route.kept == 0 or route.dropped <= @left_behind.size + @step
  proved require route.kept == 0 or retreat is none or @recognizes(route.chain.hops[route.step()])

  if route.kept == 0 {
    self = Hunt { chain: route.chain, avoided: @avoided, recognized: @recognized }
    return :started_over
  }

  left_behind = @finder_views(route.dropped)
  self = Hunt { ..self, chain: route.chain, step: route.step(), retreat, left_behind }
  change
}

// The views that she could go on from: those that were left behind, as they now look, and then
// these first ones of the chain.
fn Hunt.trail(self, sky: Sky, conditions: Conditions, hops: [Hop]) -> List<Hop> {
  proved require hops.size <= @chain.hops.size
    and every i in 0..hops.size { have_the_same_aim(hops[i], @chain.hops[i]) }
  claim @is_trail(result) and result.size == @left_behind.size + hops.size
  claim every i in 0..hops.size { identical(result[@left_behind.size + i], hops[i]) }

  @left_behind.map(hop => redrawn(hop, sky, conditions)) + hops
}

spec fn Hunt.is_trail(self, trail: [Hop]) -> Bool {
  behind = @left_behind.size
  trail.size <= behind + @chain.hops.size and every i in 0..trail.size {
    have_the_same_aim(trail[i], if i < behind { @left_behind[i] } else { @chain.hops[i - behind] })
  }
}

proof fn Hunt.has_passed(self, trail: [Hop], i: Int, step: Int) {
  require @is_trail(trail)
    and 0 <= i < trail.size
    and i < @left_behind.size + step
    and step <= @chain.hops.size
  claim @had_before_step(step, trail[i])
}

// Those of the trail's first `count` views that are the finder's.
fn Hunt.finder_views(self, count: Size) -> List<Hop> {
  proved require count <= @left_behind.size + @step
  claim every hop in result { @has_come_as_far_as(hop) }

  (@left_behind + @chain.hops)[..count].filter(hop => hop.instrument == :finder)
}

fn Hunt.redrawn_hops(self, sky: Sky, conditions: Conditions) -> List<Hop> {
  claim @has_the_views_of(result)
  claim if every hop in @chain.hops { hop.is_visible(conditions) } {
    identical(result, @chain.hops)
  }

  @chain.hops.map(hop => redrawn(hop, sky, conditions))
}

spec fn Hunt.has_the_views_of(self, hops: [Hop]) -> Bool {
  hops.size == @chain.hops.size
    and every i in 0..hops.size { have_the_same_aim(hops[i], @chain.hops[i]) }
}

// A view that has lost a star of its pattern can often make another from those that are left.
fn redrawn(hop: Hop, sky: Sky, conditions: Conditions) -> Hop {
  claim have_the_same_aim(result, hop)
  claim if hop.is_visible(conditions) { identical(result, hop) }

  if hop.is_visible(conditions) { return hop }
  keeps_link = hop.link is some(star) and conditions.shows_in(hop.instrument, hop.center(), star)
  compose(sky, conditions, hop.instrument, hop.aim, if keeps_link { hop.link } else { none })
}
