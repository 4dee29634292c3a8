// Looks for stars to hop by. It's an A* search, in which bright stars and rich views cost least.
// Nothing here is trusted, since what it finds only becomes a chain by passing `Chain.checked`.
import /site/src/sky/bodies { Star }
import /site/src/sky/sky { Sky }
import /site/src/sky/sphere { Vector }
import ./atlas { Atlas, ample_depth, minutes_to_spare }
import ./conditions { Conditions, Instrument }
import ./pattern { reach }
import ./pocket { Pocket, pocket_around }

// A search gives up when it has looked at this many stars, so that the page never hangs.
const patience = 3_000_000

// A star to center, and the star that its view shares with the one before.
pub data Waypoint { star: Star, link: Star?, instrument: Instrument = :eyepiece }

// `last_link` is shared by the last waypoint's view and the target's.
pub data Path { waypoints: List<Waypoint>, last_link: Star }

// The same path, with its first star found in the finder.
pub fn Path.begun_in_the_finder(self) -> Path {
  star = @waypoints[0].star
  change: List<Waypoint> = [
    Waypoint { star, link: none, instrument: :finder },
    Waypoint { star, link: star },
  ]
  Path { ..self, waypoints: change + @waypoints[1..] }
}

// Where she has been lost, and what she was looking through.
pub data Loss { at: Vector, instrument: Instrument }

// A path begins at `resume`, or else at a star that the naked eye can see, if it
// `can_start_afresh`. It keeps away from the places in `avoided`.
pub data Request {
  goal: Vector,
  resume: Waypoint? = none,
  can_start_afresh: Bool = true,
  avoided: List<Loss> = [],
}

pub fn Request.resume_in(self, instrument: Instrument) -> Star? {
  if @resume is some(waypoint) and waypoint.instrument == instrument { waypoint.star } else { none }
}

pub fn Request.is_resumed_by(self, path: Path) -> Bool {
  @resume_in(path.waypoints[0].instrument)?.id == path.waypoints[0].star.id
}

// Why there's no path: there can't be one, or none was found after this much effort.
pub type DeadEnd = cut_off(Pocket) | gave_up(effort: Int)

// This goes by the eyepiece alone.
pub fn find_path(sky: Sky, conditions: Conditions, request: Request) -> Path fails DeadEnd {
  if pocket_around(sky, conditions, request.goal, request.resume_in(:eyepiece)) is some(found) {
    fail DeadEnd.cut_off(found)
  }

  depth = ample_depth(sky, conditions, :eyepiece, request.goal)
  var easy = Search {
    conditions,
    request,
    atlas: Atlas(conditions, :eyepiece, depth, minutes_to_spare),
  }

  if easy.run(sky) is some(path) { return path }
  var thorough = Search {
    conditions,
    request,
    atlas: Atlas(conditions, :eyepiece, conditions.scope.eyepiece.limit, 0),
  }

  thorough.run(sky)
    else fail DeadEnd.gave_up(pocket.patience + easy.atlas.effort + thorough.atlas.effort)
}

// Being lost in the eyepiece doesn't bar the finder.
pub fn Request.avoids(
  self,
  instrument: Instrument,
  center: Vector,
  conditions: Conditions,
) -> Bool {
  @avoided.any(loss => {
    (instrument == :eyepiece or loss.instrument == :finder)
      and center.is_within(conditions.scope.optics(instrument).radius() / 2.0, loss.at)
  })
}

pub fn cost_to_start(star: Star) -> F64 { 5.0 + 0.5 * max(star.magnitude, 0.0) }

// A view costs more if it has too few stars for a pattern.
pub fn cost_to_leave(stars: Size) -> F64 {
  if stars >= 3 { 1.0 } else { 2.5 }
}

// The cheapest way yet found to a star's view. `before` is the id of the star before it.
data Arrival { waypoint: Waypoint, before: Int?, cost: F64 }

type Search {
  conditions: Conditions,
  request: Request,
  atlas: Atlas,
  arrivals: Map<Int, Arrival> = Map(),
  link_costs: Map<Int, F64> = Map(),
  done: Set<Int> = Set(),
  queue: Heap<(F64, Int)> = Heap(),
}

fn Search.run(edit self, sky: Sky) -> Path? {
  last_links = @atlas.around(sky, @request.goal)
  if last_links.is_empty() { return none }
  @offer_starts(sky)
  while @atlas.effort < patience {
    (_, id) = try @queue.pop((a, b) => a.0 < b.0)
    if @done.has(id) { continue }
    @done.add(id)
    center = @arrivals[id].waypoint.star.at
    shared =
      last_links.filter(star => star.at.is_within(reach(@conditions.scope, :eyepiece), center))
    if shared.min_by(star => star.magnitude) is some(last_link) and not @avoids(center) {
      return Path { waypoints: @waypoints_to(id), last_link }
    }

    @expand(sky, id)
  }

  none
}

fn Search.offer_starts(edit self, sky: Sky) {
  if @request.resume_in(:eyepiece) is some(star) {
    @offer(Waypoint { star, link: none }, none, 0.0)
  }

  for star in sky.listed_to(@conditions.scope.naked_eye) {
    if not @atlas.can_use(star) or @avoids(star.at) { continue }
    @offer(Waypoint { star, link: none }, none, cost_to_start(star))
  }
}

// Offers each view that shares a star with this one.
fn Search.expand(edit self, sky: Sky, id: Int) {
  links = @atlas.around(sky, @arrivals[id].waypoint.star.at)
  so_far = @arrivals[id].cost + cost_to_leave(links.size)
  for link in links {
    cost = so_far + @atlas.faintness(link)
    if @link_costs.get(link.id) is some(best) and best <= cost { continue }
    @link_costs[link.id] = cost
    for star in @atlas.around(sky, link.at) {
      if not @avoids(star.at) {
        @offer(Waypoint { star, link }, id, cost + @atlas.faintness(star))
      }
    }
  }
}

fn Search.offer(edit self, waypoint: Waypoint, before: Int?, cost: F64) {
  id = waypoint.star.id
  if @done.has(id) or (@arrivals.get(id) is some(known) and known.cost <= cost) { return }
  @arrivals[id] = Arrival { waypoint, before, cost }
  estimate = @atlas.estimate(waypoint.star.at, @request.goal)
  @queue.push((cost + estimate, id), (a, b) => a.0 < b.0)
}

fn Search.waypoints_to(self, id: Int) -> List<Waypoint> {
  var waypoints = List<Waypoint>(), next = some(id)
  while next is some(current) {
    waypoints.push(@arrivals[current].waypoint)
    next = @arrivals[current].before
  }

  waypoints.reversed()
}

fn Search.avoids(self, center: Vector) -> Bool { @request.avoids(:eyepiece, center, @conditions) }
