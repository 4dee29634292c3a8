// Following one chain to its target, and finding another when that one fails her.
import /site/src/sky/bodies { Target }
import /site/src/sky/sky { Sky }
import /site/src/sky/sphere { Vector }
import ./chain { Chain, Hop, unbroken_from }
import ./conditions { Conditions }
import ./pattern { compose }
import ./route { Obstacle, Route, obstacle_at, plan }

// How a hunt had to change.
pub type Change = unchanged | rerouted | backed_up | started_over

pub type Hunt {
  pub readonly chain: Chain,
  // This is the view that she's looking for. She has recognized those before it.
  pub readonly step: Size = 0,
  // While she's backing up to that view, this is where she's coming from.
  pub readonly retreat: Vector? = none,
  avoided: List<Vector> = [],
}
  claim @step < @chain.hops.size
  // She's only told to aim by eye at a star that's bright enough for that.
  claim if @step == 0 and @retreat is none { @chain.hops[0].is_a_way_in(@chain.conditions) }
  // However long she has had this chain, its target stays up for a minute for each view that's
  // left.
  claim @chain.outlasts(@chain.hops.size - @step)

pub fn Hunt.start(sky: Sky, conditions: Conditions, target: Target) -> Hunt fails Obstacle {
  claim if succeeds { result.step == 0 and result.is_for(target, conditions) }

  Hunt { chain: plan(sky, conditions, target).chain }
}

pub spec fn Hunt.is_for(self, target: Target, conditions: Conditions) -> Bool {
  identical(@chain.target, target) and identical(@chain.conditions, conditions)
}

pub fn Hunt.is_at_target(self) -> Bool { @step == @chain.hops.size - 1 }

pub fn Hunt.advance(edit self) {
  claim identical(@chain, old @chain) and @step == min(old @step + 1, @chain.hops.size - 1)

  if @is_at_target() { return }
  (@step, @retreat) = (@step + 1, none)
}

// A step can't be taken back once there's no time to take it again.
pub fn Hunt.can_step_back(self) -> Bool { @step > 0 and @chain.has_time_from(@step - 1) }

// If the view that she began with has gone, the first that's left may be too faint to aim at, so
// she backs up to it instead.
pub fn Hunt.step_back(edit self) {
  claim identical(@chain, old @chain)
  claim @step
    == if old @step > 0 and @chain.outlasts(@chain.hops.size - old @step + 1) {
      old @step - 1
    } else {
      old @step
    }

  if not @can_step_back() { return }
  has_no_way_in = @step == 1 and not @chain.hops[0].is_a_way_in(@chain.conditions)
  @retreat = if has_no_way_in { @whereabouts() } else { none }
  @step -= 1
}

// Roughly where the telescope is pointing.
fn Hunt.whereabouts(self) -> Vector { @retreat else @chain.hops[@step].center() }

// She can't find the view that she's looking for, so the new chain keeps away from it. A target's
// own view can't be avoided, and is approached from another one instead.
pub fn Hunt.get_lost(edit self, sky: Sky) -> Change fails Obstacle {
  claim @is_for(old @chain.target, old @chain.conditions)
  claim if succeeds { result is :backed_up | :started_over }

  doubtful = if @is_at_target() { max(@step - 1, 0) } else { @step }
  @avoided.push(@chain.hops[doubtful].center())
  @back_up(sky, copy @chain.conditions, copy @chain.hops, @chain.hops[@step].center())
}

// Carries on under new conditions, changing as little as it can.
pub fn Hunt.adapt(edit self, sky: Sky, conditions: Conditions) -> Change fails Obstacle {
  claim if succeeds { @is_for(old @chain.target, conditions) }

  if obstacle_at(conditions, @chain.target) is some(obstacle) { fail obstacle }
  hops = @chain.hops.map(hop => redrawn(hop, sky, conditions))
  if @step == 0 and @retreat is none and not hops[0].is_a_way_in(conditions) {
    return @back_up(sky, conditions, hops, @whereabouts())
  }

  // In the middle of a hop, she still needs the view that she's leaving.
  needed = if @retreat is none { max(@step - 1, 0) } else { @step }
  first = unbroken_from(hops, conditions)
  if first <= needed and Chain.checked(hops[first..], conditions) is some(chain) {
    if not chain.has_time_from(@step - first) { fail Obstacle.sets_too_soon }
    self = Hunt { ..self, chain, step: @step - first }
    return :unchanged
  }

  so_far = hops[..@step + 1]
  if unbroken_from(so_far, conditions) > needed {
    return @back_up(sky, conditions, hops, @whereabouts())
  }

  @follow(plan(sky, conditions, @chain.target, so_far, @avoided), copy @retreat, :rerouted)
}

// Goes back to the last view that she recognized and can still see, and on from there.
fn Hunt.back_up(edit self, sky: Sky, conditions: Conditions, hops: [Hop], from: Vector) -> Change
    fails Obstacle {
  require @step < hops.size
  claim if succeeds { @is_for(old @chain.target, conditions) } else { identical(self, old self) }
  claim if succeeds { result is :backed_up | :started_over }

  last_seen = hops[..@step].find_last_where(hop => hop.is_visible(conditions)) else -1
  route = plan(sky, conditions, @chain.target, hops[..last_seen + 1], @avoided)
  @follow(route, from, :backed_up)
}

fn Hunt.follow(edit self, route: Route, retreat: Vector?, change: Change) -> Change {
  require route.kept < route.chain.hops.size
  proved require route.chain.outlasts(route.chain.hops.size - max(route.kept - 1, 0))
  proved require route.chain.hops[0].is_a_way_in(route.chain.conditions)
    or route.kept > 1
    or (route.kept == 1 and retreat is not none)

  if route.kept == 0 {
    self = Hunt { chain: route.chain, avoided: @avoided }
    return :started_over
  }

  self = Hunt { chain: route.chain, step: route.kept - 1, retreat, avoided: @avoided }
  change
}

// A view that has lost a star of its pattern can often make another from those that are left.
fn redrawn(hop: Hop, sky: Sky, conditions: Conditions) -> Hop {
  claim identical(result.aim, hop.aim)

  if hop.is_visible(conditions) { return hop }
  keeps_link = hop.link is some(star) and conditions.shows_in(hop.center(), star)
  compose(sky, conditions, hop.aim, if keeps_link { hop.link } else { none })
}
