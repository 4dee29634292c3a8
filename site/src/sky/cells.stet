// A grid over the sky, so that the stars near a place are found without looking at the rest.
import ./sphere { Vector, asin, cos, sin }

pub const side = 2.0

const rows = 90
const columns = 180

pub type Cell = Int where 0 <= it < rows * columns

pub fn containing(direction: Vector) -> Cell {
  row_of(direction.declination()) * columns + column_of(direction.right_ascension()) % columns
}

// Every cell that a circle touches, and perhaps a few more.
pub fn near(center: Vector, radius: F64) -> List<Cell> {
  (right_ascension, declination) = (center.right_ascension(), center.declination())
  holds_a_pole = declination.abs() + radius >= 90.0
  spread = if holds_a_pole { 180.0 } else { asin(sin(radius) / cos(declination)) }
  first = column_of(right_ascension - spread)
  width = min(column_of(right_ascension + spread) - first + 1, columns)

  var found = List<Cell>()
  for row in row_of(declination - radius)..=row_of(declination + radius) {
    for column in first..first + width { found.push(row * columns + column.floor_mod(columns)) }
  }

  found
}

// The least right ascension and declination in a cell.
pub fn corner(cell: Cell) -> (F64, F64) {
  (F64(cell % columns) * side, F64(cell / columns) * side - 90.0)
}

fn row_of(declination: F64) -> Int {
  ((declination + 90.0) / side).floor().to_int_clamped(0, rows - 1)
}

fn column_of(right_ascension: F64) -> Int {
  (right_ascension / side).floor().to_int_clamped(-columns, 2 * columns)
}
