import ./example { orion }

test "the example has 17 stars and 4 targets" {
  reading = read(orion, :degrees)
  expect reading.problems.is_empty() and reading.stars.size == 17
  expect reading.targets.map(target => (target.name, target.kind, target.magnitude))[1..3]
    == [("Flame Nebula", :nebula, none), ("M78", :nebula, 8.3)]

  // The belt is 2.74 degrees from end to end.
  expect reading.stars[4].at.degrees_to(reading.stars[6].at).is_near(2.74, 0.01)
}

test "columns come in any order, between any of the usual separators" {
  text = "\u{feff}Vmag,Notes,DEC,RA,Name\r\n3.5,nice,-10°30'00\",90,Gamma\r\n".replace(
    ",",
    each(",", "\t", ";", "|"),
  )
  expect read(text, :degrees).stars
    == [Star { id: 0, at: toward(90.0, -10.5), magnitude: 3.5, name: "Gamma" }]
}

expect read("name,ra,dec,type\n\"Box, The\",1,2,quasar", :hours).targets
  == [Target { name: "Box, The", kind: :other, at: toward(15.0, 2.0), magnitude: none, size: none }]

test "each bad line is reported by its number, and the good ones are kept" {
  text = """
    # From my notebook
    name,ra,dec,mag,type

    Sol,0,0,-26.7
    A,soon,0,1
    B,0,91,1
    C,0,0
    ,0,0,9,galaxy
    M1,0,0,8,snr
    M1,1,1,8,snr
    D,0,0,1
    """

  reading = read(text, :degrees)
  expect reading.problems.map(problem => "{problem.line}: {problem.reason}") == [
    "4: a star needs a magnitude from -2 to 30",
    "5: its right ascension can't be read",
    "6: its declination can't be read",
    "7: a star needs a magnitude from -2 to 30",
    "8: a target needs a name",
    "10: there's already a target called M1",
  ]
  expect reading.stars.size == 1 and reading.targets.size == 1
}

expect read("Vega,18:36:56,38:47:01,0.0", :degrees).problems.map(problem => problem.line) == [1]
expect read(" \n", :degrees) == Reading {}

test "every line under the heading is a star, a target or a problem" (lines: List<Text>) {
  text = "name,ra,dec,mag,type\n{lines.join("\n")}"
  reading = read(text, :degrees)
  expect reading.stars.size + reading.targets.size + reading.problems.size
    == text.lines().count(line => not is_ignored(line)) - 1
}

fn looks_like_hours(lines: Str) -> Bool { read("ra,dec,mag\n{lines}", :degrees).may_be_in_hours() }

// A line whose declination is 91, or that has no magnitude, isn't used.
test looks_like_hours {
  ""                                => false
  "0,0,1"                           => true
  "24,0,1\n3,0,1"                   => true
  "24.01,0,1\n3,0,1"                => false
  "6.5h,0,1\n6.5°,0,1\n6 30,0,1"    => false
  "6.5,0,1\n101°,0,1\n06:45:09,0,1" => true
  "6.5,0,1\n101,91,1\n101,0"        => true
  "6.5,91,1\n6.5,0\n06:45:09,0,1"   => false
}

// With both columns, each line fills just one of them.
type Layout = plain | in_degrees | both
type Flaw = no_flaw | empty_cells | comma_in_ra | comma_in_dec | stray_cell

// The coordinates are in degrees, less a half. Only the first two types mean a star.
data Written { east: u8, north: u8, flaw: Flaw, prefers_degrees: Bool, type_number: u8 }

const types: List<Text> = ["", "Star", "galaxy", "PN", "Double star", "B0Ia", "-"]

fn Written.type_word(self) -> Str { types[Int(@type_number) % types.size] }

fn Written.place(self) -> (F64, F64) { (F64(@east) + 0.5, F64(@north % 80) + 0.5) }

fn Written.line(self, name: Str, layout: Layout, unit: Unit) -> Text {
  (east, north) = @place()
  says_degrees = layout == :in_degrees or (layout == :both and @prefers_degrees)
  var ra = (if says_degrees or unit == :degrees { east } else { east / 15.0 }).to_fixed(8)
  var dec = north.to_fixed(1)
  if @flaw == :comma_in_ra { ra = ra.replace(".", ",") }
  if @flaw == :comma_in_dec { dec = dec.replace(".", ",") }
  if layout == :both {
    ra = if says_degrees { ",{ra}" } else { "{ra}," }
  }

  rest = match @flaw {
    :empty_cells => ", ,"
    :stray_cell => ",,note"
    else => ""
  }

  "{name},{ra},{dec},{@type_word()},4{rest}"
}

test "each line is read as it was meant, unless it has a slip, and then it's left out" (
  lines: List<Written>,
  layout: Layout,
  unit: Unit,
) {
  heading = match layout {
    :plain => "ra"
    :in_degrees => "RAdeg"
    :both => "ra,RAdeg"
  }

  var text = "name,{heading},dec,type,mag"
  for i, written in lines { text += "\n{written.line("N{i}", layout, unit)}" }
  reading = read(text, unit)
  for i, written in lines {
    star = reading.stars.first_where(star => star.name == "N{i}")?.at
    target = reading.targets.first_where(target => target.name == "N{i}")?.at
    problem = reading.problems.first_where(problem => problem.line == i + 2)?.reason
    if written.flaw is :no_flaw | :empty_cells {
      (east, north) = written.place()
      at = if written.type_word() is "" | "Star" { star } else { target }
      expect problem is none and at is some(found) and found.degrees_to(toward(east, north)) < 0.001
    } else {
      expect problem == "it has more cells than the first line" and star is none and target is none
    }
  }

  if layout == :in_degrees { expect not reading.may_be_in_hours() }
  unknown = lines
    .filter(written => written.flaw is :no_flaw | :empty_cells)
    .filter(written => written.type_word() is "Double star" | "B0Ia" | "-")
  expect reading.unknown_types() == unknown.size
  expect reading.first_unknown_type == unknown.first().map(written => copy written.type_word())
}

test "under RAdeg, a right ascension that says it's in hours still is" {
  text = "RAdeg,dec,mag\n{each("06:00:00", "6h")},0,1"
  expect read(text, :degrees).stars.map(star => star.at) == [toward(90.0, 0.0)]
}

// A column counts even if it has no name.
expect read("ra,dec,mag,\n1,2,3,note\n1,2,3,,note", :degrees).problems.map(it => it.line) == [3]
