// Builds a chain to a target, or says what's in the way.
import /site/src/sky/bodies { Target }
import /site/src/sky/earth { Minute, Place }
import /site/src/sky/horizon { Horizon }
import /site/src/sky/night { Night }
import /site/src/sky/sky { Sky }
import ./chain { Chain, Hop, Sighting, unbroken_from }
import ./conditions { Cloud, Conditions, Scope }
import ./finder_search { find_finder_path }
import ./pattern { compose }
import ./search { Loss, Path, Request, Waypoint, find_path }

pub type Obstacle = daylight | below_horizon | clouded | sets_too_soon | no_chain

// The first `kept` views of the chain are ones that she already had. They come after the first
// `dropped` of her trail.
pub data Route { chain: Chain, kept: Size, dropped: Size }

// `trail` has the views that she has been through, if any. The chain carries on from the last of
// them, unless it's much easier to start again. It's never centered near a place in `avoided`.
// With a finder, it goes by `finder_tries`, and by the eyepiece alone only if those find no chain
// that she has time for. It only goes back along the trail to a view that's in `recognized`.
pub fn plan(
  sky: Sky,
  conditions: Conditions,
  target: Target,
  trail: [Hop] = [],
  avoided: [Loss] = [],
  recognized: [Sighting] = [],
) -> Route fails Obstacle {
  claim if succeeds {
    result.is_sound(conditions, target, trail, avoided, recognized)
  }

  // She's never sent after a target that will have set by the time that she gets there.
  claim if succeeds {
    result.chain.outlasts(result.chain.hops.size - max(result.kept - 1, 0))
  }

  // A fresh hunt begins whenever the eyepiece alone would do. With no finder, that's the only way.
  spec is_fresh = trail.is_empty() and avoided.is_empty()
  claim if is_fresh
      and find_path(sky, conditions.without_finder(), Request { goal: target.at }) returns path {
    succeeds
      or obstacle_at(conditions, target) is not none
      or not is_short_enough(path, conditions, target)
  }

  claim if is_fresh and succeeds and not conditions.scope.has_finder {
    obstacle_at(conditions, target) is none
      and find_path(sky, conditions.without_finder(), Request { goal: target.at }) returns path
      and is_short_enough(path, conditions, target)
  }

  if obstacle_at(conditions, target) is some(obstacle) { fail obstacle }
  var routes = finder_routes(sky, conditions, target, trail, avoided, recognized)
  if routes.last() is some(route) and route.is_timely() { return route }
  routes.append(eyepiece_routes(sky, conditions, target, trail, avoided, recognized))
  if routes.is_empty() { fail Obstacle.no_chain }
  routes.retain(route => route.has_time())
  if routes.size > 1 and routes.first_where(route => route.ends_by_dawn()) is some(route) {
    return route
  }

  routes.first() else fail Obstacle.sets_too_soon
}

// A route either begins where she can aim by eye, or carries on from all that's unbroken of the
// trail, up to its end or to the last finder view that she recognized and can still see.
pub spec fn Route.is_sound(
  self,
  conditions: Conditions,
  target: Target,
  trail: [Hop],
  avoided: [Loss],
  recognized: [Sighting],
) -> Bool {
  end = @dropped + @kept
  identical(@chain.conditions, conditions)
    and identical(@chain.target, target)
    and @kept < @chain.hops.size
    and keeps_away(@chain, @kept, avoided)
    and if @kept == 0 {
      @chain.hops[0].is_a_way_in(conditions)
    } else {
      end <= trail.size
        and (end == trail.size
          or finder_view_to_back_up_to(trail, recognized, conditions) == end - 1)
        and @dropped == unbroken_from(trail[..end], conditions)
        and every i in 0..@kept { identical(@chain.hops[i], trail[@dropped + i]) }
    }
}

spec fn is_short_enough(path: Path, conditions: Conditions, target: Target) -> Bool {
  conditions.is_up_through(conditions.minute + path.waypoints.size + 1, target.at)
}

// The harm would be to lose a target by turning the finder on, whatever its settings are.
pub proof fn a_finder_never_costs_her_a_target(
  sky: Sky,
  place: Place,
  horizon: Horizon,
  scope: Scope,
  minute: Minute,
  clouds: [Cloud],
  target: Target,
) {
  spec off = Conditions(place, horizon, Scope { ..scope, has_finder: false }, minute, clouds)
  spec on = Conditions(place, horizon, Scope { ..scope, has_finder: true }, minute, clouds)
  claim if plan(sky, off, target) returns _ { not (plan(sky, on, target) fails) }
}

// What each of `finder_tries` finds, up to the first that's timely.
fn finder_routes(
  sky: Sky,
  conditions: Conditions,
  target: Target,
  trail: [Hop],
  avoided: [Loss],
  recognized: [Sighting],
) -> List<Route> {
  claim every route in result {
    route.is_sound(conditions, target, trail, avoided, recognized)
  }

  claim conditions.scope.has_finder or result.is_empty()

  var routes = List<Route>()
  if not conditions.scope.has_finder { return routes }
  for (end, can_start_afresh) in finder_tries(trail, recognized, conditions) {
    resume = waypoint_of(trail[..end], conditions)
    request = Request { goal: target.at, resume, can_start_afresh, avoided: copy avoided }
    path = find_finder_path(sky, conditions, request) catch _ { continue }
    routes.push(route_along(path, sky, conditions, target, trail, end, request, recognized))
    if routes[routes.size - 1].is_timely() { break }
  }

  routes
}

// How much of the trail each try carries on from, and whether it may start afresh instead. If she
// has a finder view to go back to, that comes before any fresh start.
fn finder_tries(
  trail: [Hop],
  recognized: [Sighting],
  conditions: Conditions,
) -> List<(Size, Bool)> {
  claim every attempt in result {
    attempt.0 == 0
      or attempt.0 == trail.size
      or (attempt.0 < trail.size
        and finder_view_to_back_up_to(trail, recognized, conditions) == attempt.0 - 1)
  }

  last = trail.find_last_where(hop => is_seen_in_the_finder(hop, conditions))
    else return [(trail.size, true)]
  if last + 1 < trail.size
      and finder_view_to_back_up_to(trail, recognized, conditions) is some(known) {
    return [(trail.size, false), (known + 1, false), (0, true)]
  }

  [(trail.size, false), (0, true)]
}

fn finder_view_to_back_up_to(
  trail: [Hop],
  recognized: [Sighting],
  conditions: Conditions,
) -> Size? {
  trail.find_last_where(
    hop => is_seen_in_the_finder(hop, conditions) and recognized.has(hop.sighting())
  )
}

fn is_seen_in_the_finder(hop: Hop, conditions: Conditions) -> Bool {
  hop.instrument == :finder and hop.is_visible(conditions)
}

// The view that a path would carry on from.
fn waypoint_of(trail: [Hop], conditions: Conditions) -> Waypoint? {
  last = try trail.last()
  if not last.is_visible(conditions) { return none }
  Waypoint { star: try last.key_star(), link: none, instrument: last.instrument }
}

// The route that she'd have with no finder, so that having one never costs her a target. If it can
// begin in the finder, that comes first, and is enough if it's timely.
fn eyepiece_routes(
  sky: Sky,
  conditions: Conditions,
  target: Target,
  trail: [Hop],
  avoided: [Loss],
  recognized: [Sighting],
) -> List<Route> {
  claim every route in result {
    route.is_sound(conditions, target, trail, avoided, recognized)
  }

  claim if trail.is_empty() and avoided.is_empty() {
    if find_path(sky, conditions.without_finder(), Request { goal: target.at }) returns path {
      result.last() is some(last)
        and last.kept == 0
        and (result.size == 1 or conditions.scope.has_finder)
        and (last.chain.hops.size == path.waypoints.size + 1
          or (conditions.scope.has_finder and last.chain.outlasts(last.chain.hops.size)))
    } else {
      result.is_empty()
    }
  }

  request = Request { goal: target.at, resume: waypoint_of(trail, conditions), avoided }
  path = find_path(sky, conditions.without_finder(), request) catch _ { return [] }
  first = path.waypoints[0].star
  var routes = List<Route>()
  if conditions.scope.has_finder
      and not request.is_resumed_by(path)
      and conditions.shows(:finder, first)
      and not request.avoids(:finder, first.at, conditions) {
    longer = path.begun_in_the_finder()
    routes.push(
      route_along(longer, sky, conditions, target, trail, trail.size, request, recognized)
    )
    if routes[0].is_timely() { return routes }
  }

  routes.push(route_along(path, sky, conditions, target, trail, trail.size, request, recognized))
  routes
}

// A path that's resumed carries on from the first `end` views of the trail.
fn route_along(
  path: Path,
  sky: Sky,
  conditions: Conditions,
  target: Target,
  trail: [Hop],
  end: Size,
  request: Request,
  recognized: [Sighting],
) -> Route {
  proved require end <= trail.size
    and identical(request.resume, waypoint_of(trail[..end], conditions))
  proved require end == 0
    or end == trail.size
    or finder_view_to_back_up_to(trail, recognized, conditions) == end - 1
  claim result.is_sound(conditions, target, trail, request.avoided, recognized)
  claim if end == 0 {
    result.kept == 0 and result.chain.hops.size == path.waypoints.size + 1
  }

  dropped = unbroken_from(trail[..end], conditions)
  usable = trail[dropped..end]
  is_resumed = request.is_resumed_by(path)
  var hops = compose_all(sky, conditions, path)
  if is_resumed { hops = usable + hops[1..] }
  kept = if is_resumed { usable.size } else { 0 }
  hops.push(compose(sky, conditions, :eyepiece, :target(target), path.last_link))

  chain = Chain.checked(hops, conditions) else panic("the search broke a rule")
  prove identical(chain.target, target)
  if not is_resumed and not hops[0].is_a_way_in(conditions) { panic("the first star is too faint") }
  if strays(chain, kept, request) { panic("the search went where she was lost") }
  Route { chain, kept, dropped }
}

// The view that she has to find first.
fn Route.step(self) -> Size { max(@kept - 1, 0) }

fn Route.has_time(self) -> Bool { @chain.has_time_from(@step()) }

fn Route.is_timely(self) -> Bool { @has_time() and @ends_by_dawn() }

fn Route.ends_by_dawn(self) -> Bool {
  seen = @chain.conditions
  seen.minute + @chain.hops.size - @step() <= Night(seen.place, seen.minute).span.to
}

// Whether the views from `first` on are all away from these places. So is the view that the last
// hop leaves from, even if it's an earlier one. The target's own may not be.
pub spec fn keeps_away(chain: Chain, first: Int, losses: [Loss]) -> Bool {
  every i in 0..chain.hops.size - 1 {
    if i >= first or i == chain.hops.size - 2 {
      is_away(chain.hops[i], losses, chain.conditions.scope)
    }
  }
}

// Whether a view is centered over a quarter of its own field from each place. The finder's needn't
// be, where she was only lost in the eyepiece.
spec fn is_away(view: Hop, losses: [Loss], scope: Scope) -> Bool {
  every loss in losses {
    (view.instrument == :finder and loss.instrument == :eyepiece)
      or not view.center().is_within(scope.radius(view.instrument) / 2.0, loss.at)
  }
}

fn is_barred(view: Hop, request: Request, conditions: Conditions) -> Bool {
  claim result == not is_away(view, request.avoided, conditions.scope)

  request.avoids(view.instrument, view.center(), conditions)
}

fn strays(chain: Chain, first: Size, request: Request) -> Bool {
  claim result == not keeps_away(chain, first, request.avoided)

  for i in 0..chain.hops.size - 1 {
    if i < min(first, chain.hops.size - 2) { continue }
    if is_barred(chain.hops[i], request, chain.conditions) { return true }
  }

  false
}

pub fn obstacle_at(conditions: Conditions, target: Target) -> Obstacle? {
  if conditions.is_daylight { return :daylight }
  if not conditions.is_up(target.at) { return :below_horizon }
  if conditions.is_clouded(target.at) { return :clouded }
  none
}

fn compose_all(sky: Sky, conditions: Conditions, path: Path) -> List<Hop> {
  path.waypoints.map(
    waypoint => compose(sky, conditions, waypoint.instrument, :star(waypoint.star), waypoint.link)
  )
}
