// Looks for a path that travels by the finder, and finishes in the eyepiece. It's an A* search from
// the target backward, so it leaves the eyepiece as soon as it can. It's no more trusted than the
// eyepiece's own search is.
import /site/src/sky/bodies { Star }
import /site/src/sky/sky { Sky }
import /site/src/sky/sphere { Vector }
import ./atlas { Atlas, ample_depth, minutes_to_spare }
import ./conditions { Conditions, Instrument }
import ./pattern { reach }
import ./pocket { finder_pocket_around }
import ./search { DeadEnd, Path, Request, Waypoint, cost_to_start, cost_to_leave }

// Each try gives up when it has looked at this many stars.
const patience = 400_000

// The finder does the traveling, so it's worth this many of its hops to save one in the eyepiece.
const eyepiece_weight = 3.0

const cost_to_change = 1.0

// The search steers by this many places in each instrument, though it may use any.
const most_beacons = 6

pub fn find_finder_path(sky: Sky, conditions: Conditions, request: Request) -> Path fails DeadEnd {
  ample = (
    ample_depth(sky, conditions, :finder, request.goal),
    ample_depth(sky, conditions, :eyepiece, request.goal),
  )

  limits = (F64(conditions.scope.finder.limit), F64(conditions.scope.eyepiece.limit))
  var effort = 0
  for (depths, spare) in [(ample, minutes_to_spare), (ample, 0), (limits, 0)] {
    var search = Search {
      conditions,
      request,
      finder: Atlas(conditions, :finder, depths.0, spare),
      eyepiece: Atlas(conditions, :eyepiece, depths.1, spare),
    }

    if search.run(sky) is some(path) { return path }
    effort += search.effort()

    // More stars only help a try that ran out of them.
    if search.effort() >= patience { fail DeadEnd.gave_up(effort) }
  }

  if request.resume is none and finder_pocket_around(sky, conditions, request.goal) is some(found) {
    fail DeadEnd.cut_off(found)
  }

  fail DeadEnd.gave_up(effort + pocket.patience)
}

// A star's view through one instrument.
data View { id: Int, instrument: Instrument }

// The cheapest way yet found from a view to the target. It shares `link` with the `next` view,
// which is none if that's the target's.
data Departure { star: Star, link: Star, next: View?, cost: F64 }

// A place to steer toward, and about what it costs to get there from a path's start.
data Beacon { at: Vector, cost: F64 }

type Search {
  conditions: Conditions,
  request: Request,
  finder: Atlas,
  eyepiece: Atlas,
  finder_beacons: List<Beacon> = [],
  eyepiece_beacons: List<Beacon> = [],
  departures: Map<View, Departure> = Map(),
  link_costs: Map<View, F64> = Map(),
  done: Set<View> = Set(),
  queue: Heap<(F64, View)> = Heap(),
}

fn Search.effort(self) -> Int { @finder.effort + @eyepiece.effort }

fn Search.atlas(self, instrument: Instrument) -> edit Atlas {
  if instrument == :finder { @finder } else { @eyepiece }
}

fn Search.run(edit self, sky: Sky) -> Path? {
  @light_beacons(sky)
  if @eyepiece_beacons.is_empty() { return none }
  @expand(sky, @request.goal, :eyepiece, none, 0.0)
  while @effort() < patience {
    (_, view) = try @queue.pop((a, b) => a.0 < b.0)
    if @done.has(view) { continue }
    @done.add(view)
    Departure { star, cost, .. } = copy @departures[view]
    if @cost_to_begin(star, view.instrument) is not none { return @path_from(view) }
    if view.instrument == :eyepiece and @can_change_at(star) {
      change = cost_to_change + @finder.faintness(star)
      @offer(:finder, Departure { star, link: star, next: view, cost: cost + change })
    }

    @expand(sky, star.at, view.instrument, view, cost)
  }

  none
}

// In the finder it steers toward where a path can begin, and in the eyepiece toward a change.
fn Search.light_beacons(edit self, sky: Sky) {
  var starts = List<Beacon>()
  for star in sky.listed_to(@conditions.scope.naked_eye) {
    if @request.can_start_afresh and @can_center(star, :finder) {
      starts.push(Beacon { at: star.at, cost: cost_to_start(star) })
    }
  }

  if @request.resume_in(:finder) is some(star) { starts.push(Beacon { at: star.at, cost: 0.0 }) }
  @finder_beacons = @likeliest(starts, :finder)

  var changes = copy @finder_beacons
  for star in @finder.around(sky, @request.goal) {
    if @can_change_at(star) and @can_center(star, :eyepiece) {
      changes.push(Beacon { at: star.at, cost: cost_to_change + @estimate(star.at, :finder) })
    }
  }

  if @request.resume_in(:eyepiece) is some(star) { changes.push(Beacon { at: star.at, cost: 0.0 }) }
  @eyepiece_beacons = @likeliest(changes, :eyepiece)
}

fn Search.likeliest(self, beacons: [Beacon], instrument: Instrument) -> List<Beacon> {
  var best = beacons.sorted_by(beacon => @cost_by(beacon, @request.goal, instrument))
  best.truncate(most_beacons)
  best
}

// Offers each view that shares a star with this one.
fn Search.expand(
  edit self,
  sky: Sky,
  center: Vector,
  instrument: Instrument,
  next: View?,
  so_far: F64,
) {
  links = @atlas(instrument).around(sky, center)
  for link in links {
    cost =
      so_far + weight(instrument) * (cost_to_leave(links.size) + @atlas(instrument).faintness(link))

    // She may carry on from near where she was lost, but not straight to the target. So the
    // target's own links are tried again.
    if next is not none {
      shared = View { id: link.id, instrument }
      if @link_costs.get(shared) is some(best) and best <= cost { continue }
      @link_costs[shared] = cost
    }

    if @request.resume_in(instrument) is some(star)
        and link.at.is_within(reach(@conditions.scope, instrument), star.at)
        and (next is not none or not @request.avoids(instrument, star.at, @conditions)) {
      @offer(instrument, Departure { star, link, next, cost })
    }

    for star in @atlas(instrument).around(sky, link.at) {
      if @request.avoids(instrument, star.at, @conditions) { continue }
      faintness = weight(instrument) * @atlas(instrument).faintness(star)
      @offer(instrument, Departure { star, link, next, cost: cost + faintness })
    }
  }
}

fn Search.offer(edit self, instrument: Instrument, departure: Departure) {
  view = View { id: departure.star.id, instrument }
  if @done.has(view) { return }
  if @departures.get(view) is some(known) and known.cost <= departure.cost { return }
  @departures[view] = departure
  rest = @cost_to_begin(departure.star, instrument) else @estimate(departure.star.at, instrument)
  @queue.push((departure.cost + rest, view), (a, b) => a.0 < b.0)
}

// This is none unless a path can begin at this view.
fn Search.cost_to_begin(self, star: Star, instrument: Instrument) -> F64? {
  if @request.resume_in(instrument)?.id == star.id { return 0.0 }
  is_a_way_in = instrument == :finder and star.magnitude <= @conditions.scope.naked_eye
  if is_a_way_in and @request.can_start_afresh { cost_to_start(star) } else { none }
}

fn Search.can_change_at(self, star: Star) -> Bool {
  @request.resume_in(:finder)?.id == star.id
    or (not @finder_beacons.is_empty() and @can_center(star, :finder))
}

fn Search.can_center(self, star: Star, instrument: Instrument) -> Bool {
  @atlas(instrument).can_use(star) and not @request.avoids(instrument, star.at, @conditions)
}

fn Search.estimate(self, at: Vector, instrument: Instrument) -> F64 {
  beacons = if instrument == :finder { @finder_beacons } else { @eyepiece_beacons }
  beacons.map(beacon => @cost_by(beacon, at, instrument)).min() else panic("there's a beacon")
}

fn Search.cost_by(self, beacon: Beacon, at: Vector, instrument: Instrument) -> F64 {
  beacon.cost + weight(instrument) * @atlas(instrument).estimate(beacon.at, at)
}

fn Search.path_from(self, first: View) -> Path {
  var waypoints = List<Waypoint>(), view = first, link: Star? = none
  loop {
    departure = @departures[view]
    waypoints.push(Waypoint { star: departure.star, link, instrument: view.instrument })
    view = departure.next else return Path { waypoints, last_link: departure.link }
    link = departure.link
  }
}

fn weight(instrument: Instrument) -> F64 {
  if instrument == :eyepiece { eyepiece_weight } else { 1.0 }
}
