test "the skyline slopes between the points of the compass, and round past north" {
  horizon = Horizon { heights: [10, 30, 0, 0, 0, 0, 0, 50] }
  expect [0.0, 22.5, 45.0, 315.0, 337.5].map(azimuth => horizon.height_toward(azimuth))
    == [10.0, 20.0, 30.0, 50.0, 30.0]
}
