import /site/src/samples { clear_night, cloud_at, smudge, star_at, two_ways }
import /site/src/sky/sphere { toward }

test "a target that a bright star leads to isn't in a pocket" {
  expect pocket_around(two_ways(), clear_night(), smudge().at) is none
}

test "a pocket opens when the star that shuts it comes back" {
  clouds = [cloud_at(0.8, 0.0, 0.1)]
  pocket = pocket_around(two_ways(), clear_night(0, clouds), smudge().at) else panic("it's shut")
  expect pocket.hidden == [star_at(0.8, 0.0, 5.0)]
  expect pocket.is_shut(clear_night(14, clouds)) and not pocket.is_shut(clear_night(15, clouds))
}

test "she isn't cut off from a target if she's already in its pocket" {
  conditions = clear_night(0, [cloud_at(0.8, 0.0, 0.1)])
  expect pocket_around(two_ways(), conditions, smudge().at, star_at(1.6, 0.0, 4.0, "Fork")) is none
}

// The search's reach is 0.85 degrees here, and a pocket that was any tighter would hide a chain.
test "a pocket reaches just as far as the search does" {
  expect pocket_around(Sky([star_at(0.849, 0.0, 2.0)], []), clear_night(), toward(0.0, 0.0)) is none
  expect pocket_around(Sky([star_at(0.851, 0.0, 2.0)], []), clear_night(), toward(0.0, 0.0))
    is not none
}
