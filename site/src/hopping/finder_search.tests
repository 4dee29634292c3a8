import random
import /site/src/samples {
  cloud_at, common_finder, finder_night, finder_sky, goal, january_at, scope_with, sinker, star_at,
  target_at, views, with_finder,
}
import /site/src/sky/bodies { Target }
import ./conditions { Limit, Optics, Scope }
import ./route { Obstacle, find_route }

fn limited(finder: Limit, eyepiece: Limit) -> Conditions {
  january_at("20:00", scope_with(1.0, eyepiece, finder: Optics { ..common_finder, limit: finder }))
}

test "a chain travels by the finder, and changes near the target" {
  chain = find_route(finder_sky(), january_at("20:00"), goal()).chain
  expect views(chain) == "[Lead] [Gate] Gate Goal"
  expect chain.hops.map(hop => hop.link?.name else "") == ["", "Link", "Gate", "Step"]
  expect find_route(
    finder_sky(),
    january_at("20:00").without_finder(),
    goal(),
  ) fails Obstacle.no_chain

  round = find_route(finder_sky(["Step"]), january_at("20:00"), goal()).chain
  expect round.hops.size == 6 and views(round).contains("[Side] Side")
}

test "neither instrument borrows the other's limit" {
  (finder, eyepiece) = each((6.5, 11.0), (8.0, 9.0), (11.0, 9.0))
  expect find_route(finder_sky(), limited(finder, eyepiece), goal()) fails Obstacle.no_chain
}

test "the eyepiece goes alone only when the target would set during the longer chain" {
  expect views(find_route(finder_sky(), january_at("20:50"), sinker()).chain)
    == "[West] West Sinker"
  expect views(find_route(finder_sky(), january_at("20:51"), sinker()).chain) == "West Sinker"
  expect find_route(finder_sky(), january_at("20:52"), sinker()) fails Obstacle.sets_too_soon
}

// Dawn is at 6:28.
test "the same goes for dawn, unless neither chain would be over by then" {
  sky = Sky([star_at(100.0, 72.0, 2.0, "North")], [])
  for (time, expected) in [
    ("06:25", "[North] North Smudge"),
    ("06:26", "North Smudge"),
    ("06:27", "[North] North Smudge"),
  ] {
    expect views(find_route(sky, january_at(time), target_at(100.0, 72.3)).chain) == expected
  }
}

test "a target that only the finder reaches says that it will set, and not that there's no chain" {
  sky = Sky([star_at(2.0, 0.0, 2.0), star_at(0.2, 0.0, 7.0)], [])
  expect find_route(sky, finder_night(314), target_at(0.0, 0.0)).chain.hops.size == 4
  expect find_route(sky, finder_night(316), target_at(0.0, 0.0)) fails Obstacle.sets_too_soon
}

test "a first star that's too faint for the finder is aimed at in the eyepiece" {
  scope = Scope { ..with_finder, naked_eye: 5.0, finder: Optics { ..common_finder, limit: 3.0 } }
  sky = Sky([star_at(0.0, 0.0, 4.0, "Dim")], [])
  expect views(find_route(sky, finder_night(scope: scope), target_at(0.3, 0.0)).chain)
    == "Dim Smudge"
}

// Spreads from these stars through those that are seen, half a hop at a time.
fn flood(from: [Star], seen: [Star], half_hop: F64) -> List<Star> {
  var met: List<Star> = from
  loop {
    next = seen.filter(star => met.any(other => other.at.degrees_to(star.at) <= half_hop))
    if next.size == met.size { return met }
    met = next
  }
}

// Whether a flood reaches the target by way of the finder, and whether one does without it.
fn floods(stars: [Star], target: Target, conditions: Conditions) -> (Bool, Bool) {
  scope = conditions.scope
  clear = stars.filter(star => conditions.is_clear(star.at))
  in_finder = clear.filter(star => star.magnitude <= scope.finder.limit)
  in_eyepiece = clear.filter(star => star.magnitude <= scope.eyepiece.limit)
  last_links =
    in_eyepiece.filter(star => star.at.degrees_to(target.at) <= 0.425 * scope.eyepiece.field)
  finishing = flood(last_links, in_eyepiece, 0.425 * scope.eyepiece.field)
  traveling = flood(
    in_finder.filter(star => star.magnitude <= scope.naked_eye),
    in_finder,
    0.425 * scope.finder.field,
  )
  (
    finishing.any(star => traveling.has(star)),
    finishing.any(star => star.magnitude <= scope.naked_eye),
  )
}

test "a chain begins in the finder just when a plain flood of the sky reaches the target that way" {
  set_time_limit(120s)
  var by_finder = 0, by_eyepiece = 0, cut_off = 0
  for seed in 0..300 {
    var rng = random.new(seed)
    stars = List.filled_by(40 + rng.below(80), id => {
      Star {
        ..star_at(
          8.0 * rng.float() - 4.0,
          6.0 * rng.float() - 3.0,
          11.0 - 8.0 * rng.float().powi(3),
        ),
        id,
      }
    })

    finder = Optics { field: 1.0 + 4.0 * rng.float(), limit: 3.0 + 7.0 * rng.float() }
    scope = scope_with(
      field: 1.0 + 1.5 * rng.float(),
      limit: 9.0 + 2.0 * rng.float(),
      naked_eye: 4.5,
      finder: finder,
    )
    (sky, target) = (Sky(stars, []), target_at(3.0, 0.0))
    conditions = finder_night(0, [cloud_at(0.0, rng.float(), 1.5)], scope)
    match floods(stars, target, conditions) {
      (true, _) => {
        expect find_route(sky, conditions, target).chain.hops[0].instrument == :finder
        expect finder_pocket_around(sky, conditions, target.at) is none
        by_finder += 1
      }
      (false, true) => {
        expect find_route(sky, conditions, target).chain.hops
          == find_route(sky, conditions.without_finder(), target).chain.hops
        by_eyepiece += 1
      }
      (false, false) => {
        expect find_route(sky, conditions, target) fails Obstacle.no_chain
        expect finder_pocket_around(sky, conditions, target.at) is not none
        cut_off += 1
      }
    }
  }

  expect by_finder >= 50 and by_eyepiece >= 5 and cut_off >= 50
}

const invented = Sky.invented(7)

// The number of views in the chain to each of the suggested targets that are up, or 0 for none.
fn lengths(scope: Scope) -> List<Int> {
  names = [
    "Fern Cluster", "Shuttle Galaxy", "Thistle Swarm", "Anchor Cluster", "Snail Cluster",
    "Bramble Nebula",
  ]
  names.map(name => {
    target = invented.target_named(name) else panic("it's in this sky")
    find_route(invented, january_at("20:00", scope), target).chain.hops.size catch _ { 0 }
  })
}

test "in the made-up sky, a finder reaches what a common eyepiece can't, and shortens a narrow one's chains" {
  set_time_limit(120s)
  expect lengths(scope_with(field: 1.0, limit: 10.0)).map(size => size > 0)
    == [false, false, true, false, false, false]
  expect not lengths(scope_with(field: 1.0, limit: 10.0, finder: common_finder)).has(0)

  narrow = lengths(scope_with(field: 0.5, limit: 12.0))
  expect narrow.min() == 14 and narrow.max() == 38
  expect lengths(scope_with(field: 0.5, limit: 12.0, finder: common_finder))
    .all(size => 0 < size <= 12)
}

test "the finder does the traveling, so every change is within its reach of the target" {
  set_time_limit(120s)
  (field, limit) = each((2.5, 9.5), (1.0, 11.0), (0.5, 12.0))
  conditions = january_at("20:00", scope_with(field: field, limit: limit, finder: common_finder))
  for target in invented.targets.filter(target => conditions.stays_up(30, target.at)) {
    hops = find_route(invented, conditions, target).chain.hops
    change = hops.last_where(hop => hop.instrument == :finder) else panic("it begins in the finder")
    expect change.center().degrees_to(target.at) < 2.55
  }
}

test "a path that only the eyepiece's search has the patience for still begins in the finder" {
  set_time_limit(120s)
  finder = Optics { ..common_finder, limit: 3.0 }
  conditions = january_at("20:00", scope_with(field: 0.3, limit: 13.0, finder: finder))
  target = invented.target_named("Thistle Swarm") else panic("it's in this sky")
  expect find_finder_path(invented, conditions, Request { goal: target.at }) fails DeadEnd.gave_up(
    _
  )

  alone = find_route(invented, conditions.without_finder(), target).chain.hops
  hops = find_route(invented, conditions, target).chain.hops
  expect hops[0].instrument == :finder and hops[1].aim == alone[0].aim and hops[2..] == alone[1..]
}
