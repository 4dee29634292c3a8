import random
import /site/src/samples {
  clear_night, cloud_at, equator, midnight, names, scope_with, smudge, star_at, target_at, two_ways,
}
import /site/src/sky/bodies { Star }
import /site/src/sky/horizon { Horizon }
import /site/src/sky/sphere { toward }
import ./conditions { Scope }

test "a chain takes the brighter way" {
  expect names(find_route(two_ways(), clear_night(), smudge()).chain)
    == ["Alpha", "Fork", "South", "Smudge"]
}

test "a chain goes round a cloud, or round a place where she was lost" {
  round: List<Text> = ["Alpha", "Fork", "North", "Corner", "Smudge"]
  expect names(find_route(two_ways(), clear_night(0, [cloud_at(3.2, -0.3, 0.3)]), smudge()).chain)
    == round
  lost: List<Loss> = [Loss { at: toward(3.2, -0.3), instrument: :eyepiece }]
  expect names(find_route(two_ways(), clear_night(), smudge(), History { avoided: lost }).chain)
    == ["Alpha", "Fork", "Near", "Far", "Smudge"]
}

test "each obstacle is told apart" {
  sky = two_ways()
  expect find_route(sky, clear_night(720), smudge()) fails Obstacle.daylight
  expect find_route(sky, clear_night(345), smudge()) fails Obstacle.below_horizon
  expect find_route(sky, clear_night(0, [cloud_at(4.8, 0.0, 0.1)]), smudge()) fails Obstacle.clouded
  expect find_route(sky, clear_night(limit: 4.9), smudge()) fails Obstacle.no_chain
  expect find_route(Sky([], []), clear_night(), smudge()) fails Obstacle.no_chain

  // This one is west of Alpha, and sets after 318 minutes.
  early = target_at(-0.4, 0.0)
  expect find_route(sky, clear_night(315), early).chain.hops.size == 2
  expect find_route(sky, clear_night(317), early) fails Obstacle.sets_too_soon
}

// Spreads out from the naked-eye stars, half a hop at a time, until the target is in reach.
fn can_be_reached(stars: [Star], target: Target, conditions: Conditions) -> Bool {
  seen = stars.filter(star => conditions.shows(:eyepiece, star))
  var centers = seen.filter(star => star.magnitude <= 3.0)
  loop {
    links = seen.filter(star => centers.any(center => center.at.degrees_to(star.at) <= 0.85))
    if links.any(link => link.at.degrees_to(target.at) <= 0.85) { return true }
    next = seen.filter(star => links.any(link => link.at.degrees_to(star.at) <= 0.85))
    if next.size == centers.size { return false }
    centers = next
  }
}

test "a chain is found just when a plain flood of the sky reaches the target" {
  var reached = 0
  for seed in 0..150 {
    var rng = random.new(seed)
    stars = List.filled_by(40 + rng.below(120), _ => {
      star_at(8.0 * rng.float() - 4.0, 6.0 * rng.float() - 3.0, 9.0 - 6.2 * rng.float().powi(2))
    })

    target = target_at(3.0, 0.0)
    conditions = clear_night(0, [cloud_at(0.0, rng.float(), 1.5)])
    sky = Sky(List.filled_by(stars.size, id => Star { ..stars[id], id }), [])
    if can_be_reached(stars, target, conditions) {
      expect find_route(sky, conditions, target).chain.hops[0].figure()[0].magnitude <= 3.0
      reached += 1
    } else {
      expect find_route(sky, conditions, target) fails Obstacle.no_chain
    }
  }

  expect 30 < reached < 120
}

test "every target that's well up in the made-up sky has a chain, in any telescope" {
  set_time_limit(120s)
  sky = Sky.invented(1)
  (field, limit) = each((0.5, 13.0), (1.0, 11.5), (2.5, 9.5), (6.0, 8.0), (10.0, 13.0))
  conditions =
    Conditions(equator, Horizon.level(10), scope_with(field: field, limit: limit), midnight())
  for target in sky.targets.filter(target => conditions.frame.altitude(target.at) > 55.0) {
    hops = find_route(sky, conditions, target).chain.hops
    expect hops.count(hop => hop.figure().size >= 3) * 4 >= hops.size * 3
  }
}

test "a chain doesn't wander round its target for the sake of brighter stars" {
  sky = Sky.invented(7)
  conditions = Conditions(equator, Horizon.level(10), Scope {}, midnight())
  for target in sky.targets.filter(target => conditions.frame.altitude(target.at) > 30.0) {
    centers = find_route(sky, conditions, target).chain.hops.map(hop => hop.center())
    traveled = List.filled_by(centers.size - 1, i => centers[i].degrees_to(centers[i + 1])).sum()
    expect traveled < 1.5 * centers[0].degrees_to(target.at) + 2.5
  }
}
