// Builds a chain to a target, or says what's in the way.
import /site/src/sky/bodies { Target }
import /site/src/sky/earth { Minute, Place }
import /site/src/sky/horizon { Horizon }
import /site/src/sky/night { Night }
import /site/src/sky/sky { Sky }
import ./chain { Chain, Hop, Sighting, unbroken_from }
import ./conditions { Cloud, Conditions, Scope }
import ./finder_search { find_finder_path }
import ./pattern { compose }
import ./search { Loss, Path, Request, Waypoint, find_path }

pub type Obstacle = daylight | below_horizon | clouded | sets_too_soon | no_chain

// What she has been through on a hunt. At its start, that's nothing.
pub data History {
  // A route carries on from the last of these views, unless it's much easier to start again.
  trail: [Hop] = [],
  // It's never centered near one of these places.
  avoided: [Loss] = [],
  // It only goes back along the trail to one of these.
  recognized: [Sighting] = [],
}

spec fn History.is_fresh(self) -> Bool { @trail.is_empty() and @avoided.is_empty() }

// The first `kept` views of the chain are ones that she already had. They come after the first
// `dropped` of her trail.
pub data Route { chain: Chain, kept: Size, dropped: Size }

// The view that she has to find first.
pub fn Route.step(self) -> Size {
  claim result == if @kept == 0 { 0 } else { @kept - 1 }

  max(@kept - 1, 0)
}

// Whether the target stays up for a minute for each view that she has yet to find.
pub spec fn Route.ends_before_setting(self) -> Bool { @chain.outlasts(@chain.hops.size - @step()) }

fn Route.has_time(self) -> Bool { @chain.has_time_from(@step()) }

fn Route.ends_by_dawn(self) -> Bool {
  seen = @chain.conditions
  seen.minute + @chain.hops.size - @step() <= Night(seen.place, seen.minute).span.to
}

fn Route.is_timely(self) -> Bool { @has_time() and @ends_by_dawn() }

// With a finder, this goes by the eyepiece alone only if the finder has no chain that she has time
// for.
pub fn find_route(
  sky: Sky,
  conditions: Conditions,
  target: Target,
  history: History = History {},
) -> Route fails Obstacle {
  claim if succeeds { result.is_sound(conditions, target, history) }

  // She's never sent after a target that will have set by the time that she gets there.
  claim if succeeds { result.ends_before_setting() }

  // A fresh hunt begins whenever the eyepiece alone would do. With no finder, that's the only way.
  claim if history.is_fresh()
      and find_path(sky, conditions.without_finder(), Request { goal: target.at }) returns path {
    succeeds
      or obstacle_at(conditions, target) is not none
      or not is_short_enough(path, conditions, target)
  }

  claim if history.is_fresh() and succeeds and not conditions.scope.has_finder {
    obstacle_at(conditions, target) is none
      and find_path(sky, conditions.without_finder(), Request { goal: target.at }) returns path
      and is_short_enough(path, conditions, target)
  }

  if obstacle_at(conditions, target) is some(obstacle) { fail obstacle }
  router = Router { sky, conditions, target, history }
  var routes = router.finder_routes()
  if routes.last() is some(route) and route.is_timely() { return route }
  routes.append(router.eyepiece_routes())
  if routes.is_empty() { fail Obstacle.no_chain }
  routes.retain(route => route.has_time())
  if routes.size > 1 and routes.first_where(route => route.ends_by_dawn()) is some(route) {
    return route
  }

  routes.first() else fail Obstacle.sets_too_soon
}

// A route either begins where she can aim by eye, or carries on from all that's unbroken of the
// trail, up to its end or to the last finder view that she recognized and can still see.
pub spec fn Route.is_sound(self, conditions: Conditions, target: Target, history: History) -> Bool {
  end = @dropped + @kept
  identical(@chain.conditions, conditions)
    and identical(@chain.target, target)
    and @kept < @chain.hops.size
    and keeps_away(@chain, @kept, history.avoided)
    and if @kept == 0 {
      @chain.hops[0].is_a_way_in(conditions)
    } else {
      history.can_carry_on_from(end, conditions)
        and @dropped == unbroken_from(history.trail[..end], conditions)
        and every i in 0..@kept { identical(@chain.hops[i], history.trail[@dropped + i]) }
    }
}

// Whether a route may leave from the last of the trail's first `end` views.
spec fn History.can_carry_on_from(self, end: Int, conditions: Conditions) -> Bool {
  end == @trail.size or (end < @trail.size and @finder_view_to_back_up_to(conditions) == end - 1)
}

fn History.finder_view_to_back_up_to(self, conditions: Conditions) -> Size? {
  @trail.find_last_where(
    hop => is_seen_in_the_finder(hop, conditions) and @recognized.has(hop.sighting())
  )
}

fn is_seen_in_the_finder(hop: Hop, conditions: Conditions) -> Bool {
  hop.instrument == :finder and hop.is_visible(conditions)
}

spec fn is_short_enough(path: Path, conditions: Conditions, target: Target) -> Bool {
  conditions.is_up_through(conditions.minute + path.waypoints.size + 1, target.at)
}

// The harm would be to lose a target by turning the finder on, whatever its settings are.
pub proof fn a_finder_never_costs_her_a_target(
  sky: Sky,
  place: Place,
  horizon: Horizon,
  scope: Scope,
  minute: Minute,
  clouds: [Cloud],
  target: Target,
) {
  spec off = Conditions(place, horizon, Scope { ..scope, has_finder: false }, minute, clouds)
  spec on = Conditions(place, horizon, Scope { ..scope, has_finder: true }, minute, clouds)
  claim if find_route(sky, off, target) returns _ { not (find_route(sky, on, target) fails) }
}

// What every attempt at one route has in common.
data Router { sky: read Sky, conditions: read Conditions, target: read Target, history: History }

// One search, which carries on from the trail's first `trail_end` views.
data Attempt { trail_end: Size, can_start_afresh: Bool }

// What each of the finder's attempts finds, up to the first that's timely.
fn Router.finder_routes(self) -> List<Route> {
  claim every route in result { route.is_sound(@conditions, @target, @history) }
  claim @conditions.scope.has_finder or result.is_empty()

  var routes = List<Route>()
  if not @conditions.scope.has_finder { return routes }
  for attempt in @finder_attempts() {
    path = find_finder_path(@sky, @conditions, @request_for(attempt)) catch _ { continue }
    routes.push(@route_along(path, attempt))
    if routes[routes.size - 1].is_timely() { break }
  }

  routes
}

// If she has a finder view to go back to, that comes before any fresh start.
fn Router.finder_attempts(self) -> List<Attempt> {
  claim every attempt in result {
    attempt.trail_end == 0 or @history.can_carry_on_from(attempt.trail_end, @conditions)
  }

  trail = @history.trail
  last = trail.find_last_where(hop => is_seen_in_the_finder(hop, @conditions))
    else return [Attempt { trail_end: trail.size, can_start_afresh: true }]

  onward = Attempt { trail_end: trail.size, can_start_afresh: false }
  afresh = Attempt { trail_end: 0, can_start_afresh: true }
  if last + 1 < trail.size and @history.finder_view_to_back_up_to(@conditions) is some(view) {
    return [onward, Attempt { trail_end: view + 1, can_start_afresh: false }, afresh]
  }

  [onward, afresh]
}

// The route that she'd have with no finder, so that having one never costs her a target. If it can
// begin in the finder, that comes first, and is enough if it's timely.
fn Router.eyepiece_routes(self) -> List<Route> {
  claim every route in result { route.is_sound(@conditions, @target, @history) }

  claim if @history.is_fresh() {
    if find_path(@sky, @conditions.without_finder(), Request { goal: @target.at }) returns path {
      result.last() is some(last)
        and last.kept == 0
        and (result.size == 1 or @conditions.scope.has_finder)
        and (last.chain.hops.size == path.waypoints.size + 1
          or (@conditions.scope.has_finder and last.chain.outlasts(last.chain.hops.size)))
    } else {
      result.is_empty()
    }
  }

  attempt = Attempt { trail_end: @history.trail.size, can_start_afresh: true }
  request = @request_for(attempt)
  path = find_path(@sky, @conditions.without_finder(), request) catch _ { return [] }
  first = path.waypoints[0].star
  var routes = List<Route>()
  if @conditions.scope.has_finder
      and not request.is_resumed_by(path)
      and @conditions.shows(:finder, first)
      and not request.avoids(:finder, first.at, @conditions) {
    routes.push(@route_along(path.begun_in_the_finder(), attempt))
    if routes[0].is_timely() { return routes }
  }

  routes.push(@route_along(path, attempt))
  routes
}

fn Router.request_for(self, attempt: Attempt) -> Request {
  Request {
    goal: @target.at,
    resume: waypoint_of(@history.trail[..attempt.trail_end], @conditions),
    can_start_afresh: attempt.can_start_afresh,
    avoided: @history.avoided,
  }
}

// The view that a path would carry on from.
fn waypoint_of(trail: [Hop], conditions: Conditions) -> Waypoint? {
  last = try trail.last()
  if not last.is_visible(conditions) { return none }
  Waypoint { star: try last.key_star(), link: none, instrument: last.instrument }
}

// Makes a route of the path that an attempt found, and checks it, since no search is trusted.
fn Router.route_along(self, path: Path, attempt: Attempt) -> Route {
  proved require attempt.trail_end == 0
    or @history.can_carry_on_from(attempt.trail_end, @conditions)
  claim result.is_sound(@conditions, @target, @history)
  claim if attempt.trail_end == 0 {
    result.kept == 0 and result.chain.hops.size == path.waypoints.size + 1
  }

  request = @request_for(attempt)
  dropped = unbroken_from(@history.trail[..attempt.trail_end], @conditions)
  usable = @history.trail[dropped..attempt.trail_end]
  is_resumed = request.is_resumed_by(path)
  var hops = compose_all(@sky, @conditions, path)
  if is_resumed { hops = usable + hops[1..] }
  kept = if is_resumed { usable.size } else { 0 }
  hops.push(compose(@sky, @conditions, :eyepiece, :target(@target), path.last_link))

  chain = Chain.checked(hops, @conditions) else panic("the search broke a rule")
  prove identical(chain.target, @target)
  if not is_resumed and not hops[0].is_a_way_in(@conditions) {
    panic("the first star is too faint")
  }

  if strays(chain, kept, request) { panic("the search went where she was lost") }
  Route { chain, kept, dropped }
}

// Whether the views from `first` on are all away from these places. So is the view that the last
// hop leaves from, even if it's an earlier one. The target's own may not be.
pub spec fn keeps_away(chain: Chain, first: Int, losses: [Loss]) -> Bool {
  every i in 0..chain.hops.size - 1 {
    if i >= first or i == chain.hops.size - 2 {
      is_away(chain.hops[i], losses, chain.conditions.scope)
    }
  }
}

// Whether a view is centered over a quarter of its own field from each place. The finder's needn't
// be, where she was only lost in the eyepiece.
spec fn is_away(view: Hop, losses: [Loss], scope: Scope) -> Bool {
  every loss in losses {
    (view.instrument == :finder and loss.instrument == :eyepiece)
      or not view.center().is_within(scope.optics(view.instrument).radius() / 2.0, loss.at)
  }
}

fn is_barred(view: Hop, request: Request, conditions: Conditions) -> Bool {
  claim result == not is_away(view, request.avoided, conditions.scope)

  request.avoids(view.instrument, view.center(), conditions)
}

fn strays(chain: Chain, first: Size, request: Request) -> Bool {
  claim result == not keeps_away(chain, first, request.avoided)

  for i in 0..chain.hops.size - 1 {
    if i < min(first, chain.hops.size - 2) { continue }
    if is_barred(chain.hops[i], request, chain.conditions) { return true }
  }

  false
}

pub fn obstacle_at(conditions: Conditions, target: Target) -> Obstacle? {
  if conditions.is_daylight { return :daylight }
  if not conditions.is_up(target.at) { return :below_horizon }
  if conditions.is_clouded(target.at) { return :clouded }
  none
}

fn compose_all(sky: Sky, conditions: Conditions, path: Path) -> List<Hop> {
  path.waypoints.map(
    waypoint => compose(sky, conditions, waypoint.instrument, :star(waypoint.star), waypoint.link)
  )
}
