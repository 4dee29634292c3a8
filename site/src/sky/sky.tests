import ./sphere { toward }

const sky = Sky.invented(1)

test "the grid finds the same stars as a look at every one" {
  center = toward(each(0.0, 123.0, 359.5), each(-90.0, -86.0, 0.0, 61.0, 89.0))
  radius = each(3.0, 9.0, 40.0)
  every_one = sky.listed.filter(star => star.at.degrees_to(center) <= radius)
  expect sky.brightest(center, radius, 6.0, 5000) == every_one
}

test "a small circle has the same faint stars as a look at the whole of its cells" {
  center = toward(each(0.0, 123.4), each(-89.9, -40.0, 0.05, 61.0))
  radius = each(0.15, 1.0)
  in_cells = cells.near(center, radius).flat_map(cell => sky.stars_in(cell, 12.5))
  every_one = in_cells.filter(star => star.at.degrees_to(center) <= radius)
  expect not every_one.is_empty()
  expect sky.brightest(center, radius, 12.5, 5000) == every_one.sorted_by(star => star.magnitude)
}

test "a made-up sky is about as crowded as the real one" {
  expect 150 < sky.listed_to(3.0).size < 250

  // The real sky averages 3 stars in a square degree down to magnitude 9. This is 314 of them.
  expect 500 < sky.brightest(toward(40.0, 10.0), 10.0, 9.0, 5000).size < 2000
}

test "a deeper limit keeps the same bright stars, and adds only fainter ones" {
  center = toward(200.0, -30.0)
  (shallow, deep) = (sky.brightest(center, 1.0, 9.0, 999), sky.brightest(center, 1.0, 11.0, 999))
  expect not shallow.is_empty() and deep[..shallow.size] == shallow
  expect deep.size > shallow.size and deep[shallow.size..].all(star => 9.0 < star.magnitude <= 11.0)
  expect sky.brightest(center, 1.0, 11.0, 3) == deep[..3]
}

test "no two targets or named stars have the same name" {
  expect Set.of(sky.targets.map(target => target.name)).size == 120
  named = sky.listed.filter(star => not star.name.is_empty())
  expect Set.of(named.map(star => star.name)).size == named.size
}

test "no target lies on top of a listed star" {
  for target in sky.targets { expect sky.brightest(target.at, 0.01, 6.0, 1).is_empty() }
}
