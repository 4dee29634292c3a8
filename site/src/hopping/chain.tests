import /site/src/samples {
  clear_night, cloud_at, common_finder, finder_night, scope_with, star_at, target_at, with_finder,
}

// From a bright star to a target 1.6 degrees east of it, by way of a star between them.
fn one_hop(link: Star, companions: List<Star> = []) -> List<Hop> {
  [
    Hop { aim: :star(star_at(0.0, 0.0, 2.0)), companions, link: none },
    Hop { aim: :target(target_at(1.6, 0.0)), companions: [], link },
  ]
}

fn is_accepted(hops: [Hop], conditions: Conditions = clear_night()) -> Bool {
  Chain.checked(hops, conditions) is not none
}

test "the shared star has to be in both views" {
  expect is_accepted(one_hop(star_at(0.61, 0.0, 7.0)))
  expect is_accepted(one_hop(star_at(0.99, 0.0, 7.0)))
  expect not is_accepted(one_hop(star_at(0.59, 0.0, 7.0)))
  expect not is_accepted(one_hop(star_at(1.01, 0.0, 7.0)))
}

test "a star at the limit will do, but no fainter one" {
  link = star_at(0.8, 0.0, 8.0)
  expect is_accepted(one_hop(link, [star_at(0.0, 0.5, 8.0)]))
  expect not is_accepted(one_hop(star_at(0.8, 0.0, 8.01)))
  expect not is_accepted(one_hop(link, [star_at(0.0, 0.5, 8.01)]))
}

// The first star has 80 degrees to sink, which takes 319 minutes. Its companion sets 2 sooner.
test "a chain breaks as soon as any of its stars sets" {
  link = star_at(0.8, 0.0, 7.0)
  expect is_accepted(one_hop(link), clear_night(318))
  expect not is_accepted(one_hop(link), clear_night(320))
  expect not is_accepted(one_hop(link, [star_at(-0.6, 0.0, 7.0)]), clear_night(318))
}

test "a cloud hides a star until its time is up" {
  hops = one_hop(star_at(0.8, 0.0, 7.0))
  expect not is_accepted(hops, clear_night(14, [cloud_at(0.8, 0.0, 0.1)]))
  expect is_accepted(hops, clear_night(15, [cloud_at(0.8, 0.0, 0.1)]))
}

test "nothing is visible by day, however high it is" {
  by_day = clear_night(182 * 1440 + 720 + 2)
  expect by_day.is_up(star_at(0.0, 0.0, 2.0).at)
  expect not is_accepted(one_hop(star_at(0.8, 0.0, 7.0)), by_day)
}

test "a chain ends at a target" {
  expect not is_accepted([])
  expect not is_accepted(one_hop(star_at(0.8, 0.0, 7.0))[..1])
}

fn view_of(star: Star, instrument: Instrument, link: Star?) -> Hop {
  Hop { aim: :star(star), companions: [], link, instrument }
}

// One hop in the finder, the change, and one hop in the eyepiece.
fn by_finder(
  link: Star = star_at(2.0, 0.0, 7.0),
  gate: Star = star_at(4.0, 0.0, 6.0),
  step: Star = star_at(4.4, 0.0, 10.0),
) -> List<Hop> {
  [
    view_of(star_at(0.0, 0.0, 2.0), :finder, none),
    view_of(gate, :finder, link),
    view_of(gate, :eyepiece, gate),
    Hop { aim: :target(target_at(4.8, 0.0)), companions: [], link: step },
  ]
}

test "each view and shared star goes by its own instrument's field and limit" {
  expect is_accepted(by_finder(link: star_at(2.99, 0.0, 8.0)), finder_night())
  expect not is_accepted(by_finder(link: star_at(3.01, 0.0, 8.0)), finder_night())
  expect not is_accepted(by_finder(link: star_at(2.0, 0.0, 8.01)), finder_night())
  expect is_accepted(by_finder(step: star_at(4.49, 0.0, 11.0)), finder_night())
  expect not is_accepted(by_finder(step: star_at(4.51, 0.0, 11.0)), finder_night())
  expect not is_accepted(by_finder(step: star_at(4.4, 0.0, 11.01)), finder_night())
}

test "the star at the change is within both limits" {
  expect not is_accepted(by_finder(gate: star_at(4.0, 0.0, 8.01)), finder_night())
  bright = by_finder(step: star_at(4.4, 0.0, 5.0))
  expect is_accepted(bright, finder_night(scope: scope_with(1.0, 6.0, finder: common_finder)))
  expect not is_accepted(bright, finder_night(scope: scope_with(1.0, 5.9, finder: common_finder)))
}

test "a chain changes once, with the telescope still, on the star in the center" {
  [first, in_finder, in_eyepiece, last] = by_finder() else panic("there are four")
  (gate, step) = (star_at(4.0, 0.0, 6.0), star_at(4.4, 0.0, 7.0))
  back = view_of(gate, :finder, gate)
  broken: List<List<Hop>> = [
    [first, in_finder, view_of(step, :eyepiece, gate), last],
    [first, in_finder, view_of(step, :eyepiece, step), last],
    [first, in_finder, view_of(gate, :eyepiece, step), last],
    [first, in_finder, in_eyepiece, back, in_eyepiece, last],
    [first, in_finder, Hop { ..last, link: step }],
    [first, in_finder, Hop { ..last, link: step, instrument: :finder }],
  ]

  for hops in broken { expect not is_accepted(hops, finder_night()) }
}

test "with the finder off, none of its views can be seen" {
  off = finder_night(scope: Scope { ..with_finder, has_finder: false })
  expect not is_accepted(by_finder(), off) and is_accepted(by_finder()[2..], off)
}
