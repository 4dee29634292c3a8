// Builds a chain to a target, or says what's in the way.
import /site/src/sky/bodies { Target }
import /site/src/sky/night { Night }
import /site/src/sky/sky { Sky }
import ./chain { Chain, Hop, unbroken_from }
import ./conditions { Conditions }
import ./finder_search { find_finder_path }
import ./pattern { compose }
import ./search { Loss, Path, Request, Waypoint, find_path }

pub type Obstacle = daylight | below_horizon | clouded | sets_too_soon | no_chain

// The first `kept` views of the chain are ones that she already had. They come after the first
// `dropped` of her trail.
pub data Route { chain: Chain, kept: Size, dropped: Size }

// `trail` has the views that she has been through, if any. The chain carries on from the last of
// them, unless it's much easier to start again. It's never centered near a place in `avoided`.
// With a finder, it goes by `finder_tries`, and by the eyepiece alone only if those find no chain
// that she has time for.
pub fn plan(
  sky: Sky,
  conditions: Conditions,
  target: Target,
  trail: [Hop] = [],
  avoided: [Loss] = [],
) -> Route fails Obstacle {
  claim if succeeds {
    identical(result.chain.conditions, conditions)
      and identical(result.chain.target, target)
      and result.kept < result.chain.hops.size
  }

  // It either begins where she can aim by eye, or carries on from all that's unbroken of the trail,
  // up to its end or to its last finder view that can be seen.
  claim if succeeds {
    if result.kept == 0 {
      result.chain.hops[0].is_a_way_in(conditions)
    } else {
      end = result.dropped + result.kept
      (end == trail.size or last_finder_view(trail, conditions) == end - 1)
        and result.dropped == unbroken_from(trail[..end], conditions)
        and every i in 0..result.kept { identical(result.chain.hops[i], trail[result.dropped + i]) }
    }
  }

  claim if succeeds { keeps_away(result.chain, result.kept, avoided) }

  // She's never sent after a target that will have set by the time that she gets there.
  claim if succeeds {
    result.chain.outlasts(result.chain.hops.size - max(result.kept - 1, 0))
  }

  if obstacle_at(conditions, target) is some(obstacle) { fail obstacle }
  var routes = List<Route>()
  for (end, can_start_afresh) in finder_tries(trail, conditions) {
    resume = waypoint_of(trail[..end], conditions)
    request = Request { goal: target.at, resume, can_start_afresh, avoided: copy avoided }
    path = find_finder_path(sky, conditions, request) catch _ { continue }
    route = route_along(path, sky, conditions, target, trail[..end], request)
    if route.has_time() and route.ends_by_dawn() { return route }
    routes.push(route)
  }

  request = Request { goal: target.at, resume: waypoint_of(trail, conditions), avoided }
  for path in eyepiece_paths(sky, conditions, request) {
    routes.push(route_along(path, sky, conditions, target, trail, request))
  }

  if routes.is_empty() { fail Obstacle.no_chain }
  routes.retain(route => route.has_time())
  if routes.size > 1 and routes.first_where(route => route.ends_by_dawn()) is some(route) {
    return route
  }

  routes.first() else fail Obstacle.sets_too_soon
}

// How much of the trail each try carries on from, and whether it may start afresh instead. If she
// has a finder view to go back to, that comes before any fresh start.
fn finder_tries(trail: [Hop], conditions: Conditions) -> List<(Size, Bool)> {
  if not conditions.scope.has_finder { return [] }
  last = last_finder_view(trail, conditions) else return [(trail.size, true)]
  if last + 1 == trail.size { return [(trail.size, false), (0, true)] }
  [(trail.size, false), (last + 1, false), (0, true)]
}

fn last_finder_view(trail: [Hop], conditions: Conditions) -> Size? {
  trail.find_last_where(hop => hop.instrument == :finder and hop.is_visible(conditions))
}

// The view that a path would carry on from.
fn waypoint_of(trail: [Hop], conditions: Conditions) -> Waypoint? {
  last = try trail.last()
  if not last.is_visible(conditions) { return none }
  Waypoint { star: try last.key_star(), link: none, instrument: last.instrument }
}

// The path that she'd have with no finder, so that having one never costs her a target. If it can
// begin in the finder, that comes first.
fn eyepiece_paths(sky: Sky, conditions: Conditions, request: Request) -> List<Path> {
  path = find_path(sky, conditions.without_finder(), request) catch _ { return [] }
  first = path.waypoints[0].star
  can_use_finder = conditions.scope.has_finder
    and not request.is_resumed_by(path)
    and conditions.shows(:finder, first)
    and not request.avoids(:finder, first.at, conditions)
  if can_use_finder { [path.begun_in_the_finder(), path] } else { [path] }
}

fn route_along(
  path: Path,
  sky: Sky,
  conditions: Conditions,
  target: Target,
  trail: [Hop],
  request: Request,
) -> Route {
  dropped = unbroken_from(trail, conditions)
  usable = trail[dropped..]
  is_resumed = request.is_resumed_by(path)
  var hops = compose_all(sky, conditions, path)
  if is_resumed { hops = usable + hops[1..] }
  kept = if is_resumed { usable.size } else { 0 }
  hops.push(compose(sky, conditions, :eyepiece, :target(target), path.last_link))

  chain = Chain.checked(hops, conditions) else panic("the search broke a rule")
  if not is_resumed and not hops[0].is_a_way_in(conditions) { panic("the first star is too faint") }
  if strays(chain, kept, request) { panic("the search went where she was lost") }
  Route { chain, kept, dropped }
}

// The view that she has to find first.
fn Route.step(self) -> Size { max(@kept - 1, 0) }

fn Route.has_time(self) -> Bool { @chain.has_time_from(@step()) }

fn Route.ends_by_dawn(self) -> Bool {
  seen = @chain.conditions
  seen.minute + @chain.hops.size - @step() <= Night(seen.place, seen.minute).span.to
}

// Whether the views from `first` on are all centered over a quarter of their own field from these
// places. So is the view that the last hop leaves from, even if it's an earlier one. The target's
// own may not be, and nor may a finder's view where she was only lost in the eyepiece.
pub spec fn keeps_away(chain: Chain, first: Int, losses: [Loss]) -> Bool {
  every i in 0..chain.hops.size - 1 {
    if i >= first or i == chain.hops.size - 2 {
      every loss in losses {
        (chain.hops[i].instrument == :finder and loss.instrument == :eyepiece)
          or not chain.hops[i].center()
            .is_within(chain.conditions.scope.radius(chain.hops[i].instrument) / 2.0, loss.at)
      }
    }
  }
}

fn strays(chain: Chain, first: Size, request: Request) -> Bool {
  claim result == not keeps_away(chain, first, request.avoided)

  for i in 0..chain.hops.size - 1 {
    if i < min(first, chain.hops.size - 2) { continue }
    hop = chain.hops[i]
    if request.avoids(hop.instrument, hop.center(), chain.conditions) { return true }
  }

  false
}

pub fn obstacle_at(conditions: Conditions, target: Target) -> Obstacle? {
  if conditions.is_daylight { return :daylight }
  if not conditions.is_up(target.at) { return :below_horizon }
  if conditions.is_clouded(target.at) { return :clouded }
  none
}

fn compose_all(sky: Sky, conditions: Conditions, path: Path) -> List<Hop> {
  path.waypoints.map(
    waypoint => compose(sky, conditions, waypoint.instrument, :star(waypoint.star), waypoint.link)
  )
}
