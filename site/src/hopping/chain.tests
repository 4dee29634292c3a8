import /site/src/samples { clear_night, cloud_at, star_at, target_at }

// From a bright star to a target 1.6 degrees east of it, by way of a star between them.
fn one_hop(link: Star, companions: List<Star> = []) -> List<Hop> {
  [
    Hop { aim: :star(star_at(0.0, 0.0, 2.0)), companions, link: none },
    Hop { aim: :target(target_at(1.6, 0.0)), companions: [], link },
  ]
}

fn is_accepted(hops: [Hop], conditions: Conditions = clear_night()) -> Bool {
  Chain.checked(hops, conditions) is not none
}

test "the shared star has to be in both views" {
  expect is_accepted(one_hop(star_at(0.61, 0.0, 7.0)))
  expect is_accepted(one_hop(star_at(0.99, 0.0, 7.0)))
  expect not is_accepted(one_hop(star_at(0.59, 0.0, 7.0)))
  expect not is_accepted(one_hop(star_at(1.01, 0.0, 7.0)))
}

test "a star at the limit will do, but no fainter one" {
  link = star_at(0.8, 0.0, 8.0)
  expect is_accepted(one_hop(link, [star_at(0.0, 0.5, 8.0)]))
  expect not is_accepted(one_hop(star_at(0.8, 0.0, 8.01)))
  expect not is_accepted(one_hop(link, [star_at(0.0, 0.5, 8.01)]))
}

// The first star has 80 degrees to sink, which takes 319 minutes. Its companion sets 2 sooner.
test "a chain breaks as soon as any of its stars sets" {
  link = star_at(0.8, 0.0, 7.0)
  expect is_accepted(one_hop(link), clear_night(318))
  expect not is_accepted(one_hop(link), clear_night(320))
  expect not is_accepted(one_hop(link, [star_at(-0.6, 0.0, 7.0)]), clear_night(318))
}

test "a cloud hides a star until its time is up" {
  hops = one_hop(star_at(0.8, 0.0, 7.0))
  expect not is_accepted(hops, clear_night(14, [cloud_at(0.8, 0.0, 0.1)]))
  expect is_accepted(hops, clear_night(15, [cloud_at(0.8, 0.0, 0.1)]))
}

test "nothing is visible by day, however high it is" {
  by_day = clear_night(182 * 1440 + 720 + 2)
  expect by_day.is_up(star_at(0.0, 0.0, 2.0).at)
  expect not is_accepted(one_hop(star_at(0.8, 0.0, 7.0)), by_day)
}

test "a chain ends at a target" {
  expect not is_accepted([])
  expect not is_accepted(one_hop(star_at(0.8, 0.0, 7.0))[..1])
}
