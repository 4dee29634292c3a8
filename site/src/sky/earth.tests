import ../samples { at, greenwich }
import ./sphere { north_pole }

// This is example 13.b of Meeus's Astronomical Algorithms, whose azimuths start from the south.
test "Venus stands where Meeus has it over Washington" {
  frame = Frame(Place { latitude: 38.9214, longitude: -77.0656 }, at("1987-04-10T19:21"))
  venus = toward(347.3193, -6.7199)
  expect frame.altitude(venus).is_near(15.1249, 0.01)
  expect frame.azimuth(venus).is_near(248.0337, 0.01)
}

// This is his example 25.a.
test "the Sun is where Meeus has it" {
  expect sun(at("1992-10-13T00:00")).degrees_to(toward(198.3808, -7.7851)) < 0.02
}

test "the pole is due north, as high as the latitude" (minute: u32) {
  frame = Frame(greenwich, minute)
  expect frame.altitude(north_pole).is_near(51.4769, 1e-6)
  expect Compass.nearest(frame.azimuth(north_pole)) == :north
}

expect [22.0, 23.0, 180.0, 337.0, 338.0].map(Compass.nearest).map(point => point.label)
  == ["N", "NE", "S", "NW", "N"]
