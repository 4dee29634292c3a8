fn is_about(angle: F64?, expected: F64) -> Bool { angle is some(it) and it.is_near(expected, 1e-6) }

test "a right ascension is in hours, unless it says not or is one bare number" {
  text = each("05:30:36", "5h30m36s", "05 30 36", "5H 30.6M", "5.51h", "82.65", "82°39′", "82d 39m")
  expect is_about(right_ascension(text, :degrees), 82.65)
  expect is_about(right_ascension("5.51", :hours), 82.65)
  expect is_about(right_ascension(each("05:30:36h", "82:39:00°"), :degrees), 82.65)
}

test "a declination keeps its sign, even within a degree of the equator" {
  expect is_about(declination(each("-00:30:36", "−0° 30′ 36\u{2033}", "-0.51", "- 0 30 36")), -0.51)
  expect is_about(declination("+89 15"), 89.25)
}

test "what isn't an angle is refused" {
  text = each("", "-", "north", "5:60", "5:-3", "--5", "1:2:3:4", "400", "nan", "1e999")
  expect right_ascension(text, :degrees) is none and declination(text) is none
  expect right_ascension("25:00", :degrees) is none and right_ascension("-1", :degrees) is none
  expect declination("90:00:01") is none and declination("5h30m") is none
}

test "whatever is read is in range" (text: Text, unit: Unit) {
  expect 0.0 <= (right_ascension(text, unit) else 0.0) <= 360.0
  expect -90.0 <= (declination(text) else 0.0) <= 90.0
}

test "Sirius isn't put north of the equator because its declination ends in S" {
  expect declination(each("16°43′ S", "S 16 43", "16.7S", "16 42 58 S")) is none
}

type Whole = Int where 0 <= it < 24
type Sixtieths = Int where 0 <= it < 60

// Writes the parts that are given, each with its mark.
fn written(parts: [Int?], marks: [Str]) -> Text {
  var text = ""
  for place, part in parts {
    if part is some(number) { text.add("{number}{marks[place]}") }
  }

  text
}

test "an angle is read as what it says, or else refused" (
  whole: Whole?,
  minutes: Sixtieths?,
  seconds: Sixtieths?,
) {
  size = F64(whole else 0) + F64(minutes else 0) / 60.0 + F64(seconds else 0) / 3600.0
  is_usual = whole is not none and (minutes is not none or seconds is none)
  parts: [Int?; 3] = [whole, minutes, seconds]
  for marks in [["h", "m", "s"], ["h ", "' ", "\""], [" H ", " M ", " S"], ["h:", "m:", "s"]] {
    read = right_ascension(written(parts, marks), :degrees)
    expect is_about(read, 15.0 * size) or (read is none and not is_usual)
  }

  for marks in [["d", "m", "s"], ["° ", "′ ", "\u{2033}"], ["°", "'", "''"]] {
    text = written(parts, marks)
    for (signed, sign) in [(text, 1.0), ("+{text}", 1.0), ("-{text}", -1.0)] {
      read = declination(signed)
      expect is_about(read, sign * size) or (read is none and not is_usual)
    }

    for south in ["{text} S", "S{text}"] {
      expect declination(south) is none or is_about(declination(south), -size)
    }
  }
}
