// Reads a pasted catalog: a table with a heading, and then a star or a target on each line.
import csv
import /site/src/sky/bodies { Kind, Star, Target }
import /site/src/sky/sphere { Vector, toward }
import ./angles { Unit }

pub data Problem { line: Size, reason: Text }

// A line that can't be read is left out, and the rest are still used.
pub data Reading {
  stars: List<Star> = [],
  targets: List<Target> = [],
  problems: List<Problem> = [],
  // This is the largest right ascension whose unit nothing gives, on a line that's used.
  largest_bare: F64? = none,
  // This is the first type that made a target though it isn't known, as it was written.
  first_unknown_type: Text? = none,
}

pub fn Reading.unknown_types(self) -> Size { @targets.count(target => target.kind == :other) }

// This is only a guess, since a catalog in degrees may cover just that much of the sky.
pub fn Reading.may_be_in_hours(self) -> Bool { @largest_bare is some(largest) and largest <= 24.0 }

type Unreadable { reason: Text }

type Column = name | right_ascension | declination | magnitude | kind | size

data Heading { column: Column?, says_degrees: Bool }

// A line's cells, by what their columns hold, and whether its right ascension's column says
// degrees.
data Row { cells: Map<Column, Text>, says_degrees: Bool = false }

fn Row.get(self, column: Column) -> Str { (@cells.get(column) else return "").trim() }

pub fn read(text: Str, unit: Unit) -> Reading {
  lines = (text.strip_prefix("\u{feff}") else text).lines()
  first = lines.find_where(line => not is_ignored(line)) else return Reading {}
  separator = separator_in(lines[first])
  headings = split(lines[first], separator).map(cell => heading_of(cell.trim().lower_ascii()))
  columns = headings.map(heading => heading.column)
  if not columns.has(some(:right_ascension)) or not columns.has(some(:declination)) {
    reason = "the first line has to name the columns, as in name, ra, dec, mag, type"
    return Reading { problems: [Problem { line: first + 1, reason }] }
  }

  var reading = Reading {}, names = Set<Text>()
  for index in first + 1..lines.size {
    if is_ignored(lines[index]) { continue }
    {
      row = row_of(split(lines[index], separator), headings)
      body = row.body(unit, reading.stars.size, names)
      reading.add(row, body, edit names)
    } catch problem {
      reading.problems.push(Problem { line: index + 1, reason: problem.reason })
    }
  }

  reading
}

// What a line is about. One that's left out has none.
type Body = star(Star) | target(Target)

// Only a line that has a body can be added, so one that's left out counts for nothing.
fn Reading.add(edit self, row: Row, take body: Body, edit names: Set<Text>) {
  if row.bare_right_ascension() is some(bare) { @largest_bare = max(bare, @largest_bare else bare) }
  match take body {
    :star(star) => @stars.push(star)
    :target(target) => {
      if target.kind == :other and @first_unknown_type is none {
        @first_unknown_type = row.get(:kind)
      }

      names.add(target.name)
      @targets.push(target)
    }
  }
}

fn Row.bare_right_ascension(self) -> F64? {
  if @says_degrees { none } else { angles.number(@get(:right_ascension)) }
}

// A star is given `id`, and a target can't have a name that's `taken`.
fn Row.body(self, unit: Unit, id: Int, taken: Set<Text>) -> Body {
  (name, at, magnitude) = (@get(:name), @direction(unit), angles.number(@get(:magnitude)))
  kind = kind_named(@get(:kind).lower_ascii())
    else return :star(Star { id, at, magnitude: star_magnitude(magnitude), name })
  if name.is_empty() { fail Unreadable { reason: "a target needs a name" } }
  if taken.has(name) {
    fail Unreadable { reason: "there's already a target called {name}" }
  }

  :target(Target { name, kind, at, magnitude, size: angles.number(@get(:size)) })
}

// Some star catalogs begin with the Sun, which the range of magnitudes keeps out.
fn star_magnitude(given: F64?) -> F64 {
  if given is some(magnitude) and -2.0 <= magnitude <= 30.0 { return magnitude }
  fail Unreadable { reason: "a star needs a magnitude from -2 to 30" }
}

fn Row.direction(self, unit: Unit) -> Vector {
  bare_unit = if @says_degrees { Unit.degrees } else { unit }
  right_ascension = angles.right_ascension(@get(:right_ascension), bare_unit)
    else fail Unreadable { reason: "its right ascension can't be read" }
  declination = angles.declination(@get(:declination))
    else fail Unreadable { reason: "its declination can't be read" }
  toward(right_ascension, declination)
}

fn is_ignored(line: Str) -> Bool { line.is_blank() or line.trim().starts_with("#") }

fn separator_in(heading: Str) -> csv.Separator {
  if heading.has('\t') { return '\t' }
  if heading.has('|') { return '|' }
  if heading.has(';') { ';' } else { ',' }
}

// Seconds of arc are often written with a quote, which isn't good CSV, so that's split plainly.
fn split(line: Str, separator: csv.Separator) -> List<Text> {
  plainly = line.split(separator).list().map(cell => copy cell)
  if not line.has('"') { return plainly }
  (csv.rows(line, separator) catch _ { return plainly }).first() else plainly
}

fn row_of(cells: [Text], headings: [Heading]) -> Row {
  var row = Row { cells: Map() }
  for index, cell in cells {
    if cell.is_blank() { continue }
    heading = headings.get(index)
      else fail Unreadable { reason: "it has more cells than the first line" }
    if heading.column is some(column) and row.get(column).is_empty() {
      row.cells[column] = cell
      if heading.says_degrees { row.says_degrees = true }
    }
  }

  row
}

fn heading_of(word: Str) -> Heading {
  Heading { column: column_named(word), says_degrees: word == "radeg" }
}

fn column_named(heading: Str) -> Column? {
  match heading {
    "name" | "proper" | "object" | "designation" => :name
    "ra" | "right ascension" | "raj2000" | "radeg" => :right_ascension
    "dec" | "declination" | "de" | "dej2000" | "dedeg" => :declination
    "mag" | "magnitude" | "vmag" | "v-mag" => :magnitude
    "type" | "kind" => :kind
    "size" | "majax" => :size
    else => none
  }
}

// This is none for a star.
fn kind_named(word: Str) -> Kind? {
  match word {
    "galaxy" | "g" | "gx" | "gal" => :galaxy
    "nebula" | "neb" | "en" | "rn" | "rfn" | "hii" | "snr" => :nebula
    "planetary" | "planetary nebula" | "pn" => :planetary
    "globular" | "globular cluster" | "gc" | "gcl" => :globular
    "cluster" | "open cluster" | "oc" | "ocl" => :cluster
    "" | "star" | "*" => none
    else => :other
  }
}
