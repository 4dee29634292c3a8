import /site/src/samples { clear_night, cloud_at, smudge, star_at, two_ways }

test "a target that a bright star leads to isn't in a pocket" {
  expect pocket_around(two_ways(), clear_night(), smudge().at) is none
}

test "a pocket opens when the star that shuts it comes back" {
  clouds = [cloud_at(0.8, 0.0, 0.1)]
  pocket = pocket_around(two_ways(), clear_night(0, clouds), smudge().at) else panic("it's shut")
  expect pocket.hidden == [star_at(0.8, 0.0, 5.0)]
  expect pocket.is_shut(clear_night(14, clouds)) and not pocket.is_shut(clear_night(15, clouds))
}

test "she isn't cut off from a target if she's already in its pocket" {
  conditions = clear_night(0, [cloud_at(0.8, 0.0, 0.1)])
  expect pocket_around(two_ways(), conditions, smudge().at, star_at(1.6, 0.0, 4.0, "Fork")) is none
}
