import /site/src/samples { clear_night, cloud_at, star_at }

fn stars(points: [(F64, F64)]) -> List<Star> {
  points.map(((east, north)) => star_at(east, north, 5.0))
}

test "three stars are named for their angles" {
  expect shape(stars([(0.0, 0.0), (0.5, 0.0), (-0.4, 0.02)])) == :line
  expect shape(stars([(0.0, 0.0), (0.5, 0.1), (-0.5, 0.1)])) == :arc
  expect shape(stars([(0.0, 0.0), (0.8, 0.1), (0.8, -0.1)])) == :dart
  expect shape(stars([(0.0, 0.0), (0.4, 0.0), (0.0, 0.3)])) == :right_triangle
  expect shape(stars([(0.0, 0.0), (0.6, 0.0), (0.3, 0.5)])) == :even_triangle
  expect shape(stars([(0.0, 0.0), (0.6, 0.0), (-0.2, 0.4)])) == :triangle
}

test "four stars are joined round the edge, whatever order they come in" {
  square = stars([(0.0, 0.0), (0.5, 0.5), (0.5, 0.0), (0.0, 0.5)])
  expect shape(square) == :box
  drawn = outline(square)
  expect drawn.size == 5
  for i in 0..4 {
    expect drawn[i].at.degrees_to(drawn[i + 1].at).is_near(0.5, 0.001)
  }

  expect shape(stars([(0.0, 0.0), (0.8, 0.0), (0.2, 0.3), (0.2, -0.3)])) == :kite
}

test "a line is drawn from one end to the other" {
  row = stars([(-0.5, 0.0), (0.0, 0.0), (0.5, 0.0)])
  turn = each(0..3)
  drawn = outline(row[turn..] + row[..turn])
  expect drawn.size == 3 and drawn[1] == row[1]
}

test "a pattern takes the brightest stars that can be seen and told apart" {
  center = star_at(0.0, 0.0, 4.0)
  (east, north) = (star_at(0.5, 0.0, 6.0), star_at(0.0, 0.5, 7.0))
  touching = star_at(0.05, 0.0, 5.0)
  on_the_rim = star_at(-0.95, 0.0, 3.0)
  clouded = star_at(0.0, -0.5, 3.0)
  too_faint = star_at(0.5, 0.5, 8.1)
  in_a_dent = star_at(0.17, 0.17, 7.5)
  sky = Sky([north, touching, on_the_rim, center, clouded, too_faint, east, in_a_dent], [])
  hop = compose(sky, clear_night(0, [cloud_at(0.0, -0.5, 0.1)]), :eyepiece, :star(center), none)
  expect hop.companions == [east, north]
}
