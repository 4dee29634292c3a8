// Builds a chain to a target, or says what's in the way.
import /site/src/sky/bodies { Target }
import /site/src/sky/sky { Sky }
import /site/src/sky/sphere { Vector }
import ./chain { Chain, Hop, unbroken_from }
import ./conditions { Conditions }
import ./pattern { compose }
import ./search { Path, Request, find_path }

pub type Obstacle = daylight | below_horizon | clouded | sets_too_soon | no_chain

// The first `kept` views of the chain are ones that she already had.
pub data Route { chain: Chain, kept: Size }

// `trail` has the views that she has been through, if any. The chain carries on from the last of
// them, unless it's much easier to start again. It's never centered near a place in `avoided`.
pub fn plan(
  sky: Sky,
  conditions: Conditions,
  target: Target,
  trail: [Hop] = [],
  avoided: [Vector] = [],
) -> Route fails Obstacle {
  claim if succeeds {
    identical(result.chain.conditions, conditions)
      and identical(result.chain.target, target)
      and result.kept < result.chain.hops.size
  }

  // It either carries on from all of the trail that's unbroken, or begins where she can aim by eye.
  claim if succeeds {
    if result.kept == 0 {
      result.chain.hops[0].is_a_way_in(conditions)
    } else {
      result.kept == trail.size - unbroken_from(trail, conditions) and every i in 0..result.kept {
        identical(result.chain.hops[i], trail[trail.size - result.kept + i])
      }
    }
  }

  claim if succeeds { keeps_away(result.chain, result.kept, avoided) }

  // She's never sent after a target that will have set by the time that she gets there.
  claim if succeeds {
    result.chain.outlasts(result.chain.hops.size - max(result.kept - 1, 0))
  }

  if obstacle_at(conditions, target) is some(obstacle) { fail obstacle }
  usable = trail[unbroken_from(trail, conditions)..]
  request = Request { goal: target.at, resume: usable.last()?.key_star(), avoided }
  path = find_path(sky, conditions, request) catch _ { fail Obstacle.no_chain }

  is_resumed = request.resume?.id == path.waypoints[0].star.id
  var hops = compose_all(sky, conditions, path)
  if is_resumed { hops = usable + hops[1..] }
  kept = if is_resumed { usable.size } else { 0 }
  hops.push(compose(sky, conditions, :eyepiece, :target(target), path.last_link))

  chain = Chain.checked(hops, conditions) else panic("the search broke a rule")
  if not is_resumed and not hops[0].is_a_way_in(conditions) { panic("the first star is too faint") }
  if strays(chain, kept, request) { panic("the search went where she was lost") }
  if not chain.has_time_from(max(kept - 1, 0)) { fail Obstacle.sets_too_soon }
  Route { chain, kept }
}

// Whether the views from `first` on are all centered over a quarter of a field from these places.
// So is the view that the last hop leaves from, even if it's an earlier one. The target's own may
// not be.
pub spec fn keeps_away(chain: Chain, first: Int, places: [Vector]) -> Bool {
  every i in 0..chain.hops.size - 1 {
    if i >= first or i == chain.hops.size - 2 {
      every place in places {
        not chain.hops[i].center().is_within(chain.conditions.scope.radius(:eyepiece) / 2.0, place)
      }
    }
  }
}

fn strays(chain: Chain, first: Size, request: Request) -> Bool {
  claim result == not keeps_away(chain, first, request.avoided)

  for i in 0..chain.hops.size - 1 {
    if i < min(first, chain.hops.size - 2) { continue }
    if request.avoids(chain.hops[i].center(), chain.conditions) { return true }
  }

  false
}

pub fn obstacle_at(conditions: Conditions, target: Target) -> Obstacle? {
  if conditions.is_daylight { return :daylight }
  if not conditions.is_up(target.at) { return :below_horizon }
  if conditions.is_clouded(target.at) { return :clouded }
  none
}

fn compose_all(sky: Sky, conditions: Conditions, path: Path) -> List<Hop> {
  path.waypoints.map(
    waypoint => compose(sky, conditions, :eyepiece, :star(waypoint.star), waypoint.link)
  )
}
