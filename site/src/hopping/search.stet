// Looks for stars to hop by. It's an A* search, in which bright stars and rich views cost least.
// Nothing here is trusted, since what it finds only becomes a chain by passing `Chain.checked`.
import /site/src/sky/bodies { Star }
import /site/src/sky/sky { Sky }
import /site/src/sky/sphere { Vector }
import ./atlas { Atlas, ample_depth, minutes_to_spare }
import ./conditions { Conditions }
import ./pattern { reach }
import ./pocket { Pocket, pocket_around }

// A search gives up when it has looked at this many stars, so that the page never hangs.
const patience = 3_000_000

// A star to center, and the star that its view shares with the one before.
pub data Waypoint { star: Star, link: Star? }

// `last_link` is shared by the last waypoint's view and the target's.
pub data Path { waypoints: List<Waypoint>, last_link: Star }

// A path begins at `resume`, or else at a star that the naked eye can see. It keeps away from the
// places in `avoided`, where she has been lost.
pub data Request { goal: Vector, resume: Star? = none, avoided: List<Vector> = [] }

// Why there's no path: there can't be one, or none was found after this much effort.
pub type DeadEnd = cut_off(Pocket) | gave_up(effort: Int)

pub fn find_path(sky: Sky, conditions: Conditions, request: Request) -> Path fails DeadEnd {
  if pocket_around(sky, conditions, request.goal, request.resume) is some(found) {
    fail DeadEnd.cut_off(found)
  }

  depth = ample_depth(sky, conditions, :eyepiece, request.goal)
  var easy = Search {
    conditions,
    request,
    atlas: Atlas(conditions, :eyepiece, depth, minutes_to_spare),
  }

  if easy.run(sky) is some(path) { return path }
  var thorough = Search {
    conditions,
    request,
    atlas: Atlas(conditions, :eyepiece, conditions.scope.limit, 0),
  }

  thorough.run(sky)
    else fail DeadEnd.gave_up(pocket.patience + easy.atlas.effort + thorough.atlas.effort)
}

pub fn Request.avoids(self, center: Vector, conditions: Conditions) -> Bool {
  @avoided.any(place => center.is_within(conditions.scope.radius(:eyepiece) / 2.0, place))
}

// The cheapest way yet found to a star's view. `before` is the id of the star before it.
data Arrival { waypoint: Waypoint, before: Int?, cost: F64 }

type Search {
  conditions: Conditions,
  request: Request,
  atlas: Atlas,
  arrivals: Map<Int, Arrival> = Map(),
  link_costs: Map<Int, F64> = Map(),
  done: Set<Int> = Set(),
  queue: Heap<(F64, Int)> = Heap(),
}

fn Search.run(edit self, sky: Sky) -> Path? {
  last_links = @atlas.around(sky, @request.goal)
  if last_links.is_empty() { return none }
  @offer_starts(sky)
  while @atlas.effort < patience {
    (_, id) = try @queue.pop((a, b) => a.0 < b.0)
    if @done.has(id) { continue }
    @done.add(id)
    center = @arrivals[id].waypoint.star.at
    shared =
      last_links.filter(star => star.at.is_within(reach(@conditions.scope, :eyepiece), center))
    if shared.min_by(star => star.magnitude) is some(last_link) and not @avoids(center) {
      return Path { waypoints: @waypoints_to(id), last_link }
    }

    @expand(sky, id)
  }

  none
}

fn Search.offer_starts(edit self, sky: Sky) {
  if @request.resume is some(star) { @offer(Waypoint { star, link: none }, none, 0.0) }
  for star in sky.listed_to(@conditions.scope.naked_eye) {
    if not @atlas.can_use(star) or @avoids(star.at) { continue }
    @offer(Waypoint { star, link: none }, none, 5.0 + 0.5 * max(star.magnitude, 0.0))
  }
}

// Offers each view that shares a star with this one.
fn Search.expand(edit self, sky: Sky, id: Int) {
  links = @atlas.around(sky, @arrivals[id].waypoint.star.at)
  has_a_pattern = links.size >= 3
  cost_to_leave = @arrivals[id].cost + if has_a_pattern { 1.0 } else { 2.5 }
  for link in links {
    cost = cost_to_leave + @atlas.faintness(link)
    if @link_costs.get(link.id) is some(best) and best <= cost { continue }
    @link_costs[link.id] = cost
    for star in @atlas.around(sky, link.at) {
      if not @avoids(star.at) {
        @offer(Waypoint { star, link }, id, cost + @atlas.faintness(star))
      }
    }
  }
}

fn Search.offer(edit self, waypoint: Waypoint, before: Int?, cost: F64) {
  id = waypoint.star.id
  if @done.has(id) or (@arrivals.get(id) is some(known) and known.cost <= cost) { return }
  @arrivals[id] = Arrival { waypoint, before, cost }
  estimate = @atlas.estimate(waypoint.star.at, @request.goal)
  @queue.push((cost + estimate, id), (a, b) => a.0 < b.0)
}

fn Search.waypoints_to(self, id: Int) -> List<Waypoint> {
  var waypoints = List<Waypoint>(), next = some(id)
  while next is some(current) {
    waypoints.push(@arrivals[current].waypoint)
    next = @arrivals[current].before
  }

  waypoints.reversed()
}

fn Search.avoids(self, center: Vector) -> Bool { @request.avoids(center, @conditions) }
