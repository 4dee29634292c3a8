expect toward(10.0, 0.0).degrees_to(toward(350.0, 0.0)).is_near(20.0, 1e-9)
expect toward(0.0, 89.0).degrees_to(toward(180.0, 89.0)).is_near(2.0, 1e-9)
expect toward(5.0, 5.0).is_within(1.01, toward(5.0, 6.0))
expect not toward(5.0, 5.0).is_within(0.99, toward(5.0, 6.0))
expect Vector { x: 0.0, y: 0.0, z: 0.0 }.unit() is none

test "a direction gives back its coordinates" {
  direction = toward(279.23, -38.78)
  expect direction.right_ascension().is_near(279.23, 1e-9)
  expect direction.declination().is_near(-38.78, 1e-9)
}
