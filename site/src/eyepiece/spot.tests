import /site/src/sky/sphere { cos, sin }

test "a spot is called by the nearest hour of a real clock" {
  (hour, off_by) = (each(1..13), each(-14.0, 0.0, 14.0))
  angle = 30.0 * F64(hour) + off_by
  (x, y) = ((900.0 * sin(angle)).to_int_clamped(), (-900.0 * cos(angle)).to_int_clamped())
  expect Spot(x, y).hour == hour
}
