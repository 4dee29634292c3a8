import /site/src/sky/cells
import /site/src/samples { finder_night, scope_with }
import /site/src/sky/sphere { toward }

const invented = Sky.invented(1)

test "strips give the same stars, in the same order, as a look at the whole of each cell" {
  set_time_limit(120s)
  (field, north) = (each(0.3, 1.0), each(-0.5, 60.0))
  conditions = finder_night(scope: scope_with(field: field, limit: 12.0))
  var atlas = Atlas(conditions, :eyepiece, 12.0, 0), found = 0
  for i in 0..40 {
    center = toward(0.01 * F64(i), north + 0.023 * F64(i))
    in_cells = cells.near(center, 0.425 * field).flat_map(cell => invented.stars_in(cell, 12.0))
    every_one = in_cells.filter(star => star.at.degrees_to(center) <= 0.425 * field)
    expect atlas.around(invented, center) == every_one
    found += every_one.size
  }

  expect found > 40
}
