// Reads coordinates in the ways that catalogs write them. Each result is in degrees.

// What a right ascension is counted in when it's one bare number, which doesn't say.
pub type Unit = degrees | hours

pub fn right_ascension(text: Str, bare_unit: Unit) -> F64? {
  (number, parts) = try sexagesimal(text)
  lower = text.lower_ascii()
  says_degrees = lower.has('d') or lower.contains("°")
  is_in_hours = not says_degrees and (lower.has('h') or parts > 1 or bare_unit == :hours)
  degrees = if is_in_hours { 15.0 * number } else { number }
  if 0.0 <= degrees <= 360.0 { degrees } else { none }
}

pub fn declination(text: Str) -> F64? {
  (degrees, _) = try sexagesimal(text)
  if degrees.abs() <= 90.0 and not text.lower_ascii().has('h') { degrees } else { none }
}

// Text that's copied from a web page often has a typographer's minus sign.
pub fn number(text: Str) -> F64? { text.trim().replace("−", "-").to_float() }

// Reads "5.59", "05:35:17", "5h 35m 17s" or "-5° 23′", and says how many parts it had.
fn sexagesimal(text: Str) -> (F64, Size)? {
  // Large catalogs have bare numbers, and this reads those several times as fast.
  if text.to_float() is some(bare) { return (bare, 1) }

  // The sign is read apart from the degrees, since -0° 30′ is south of the equator.
  plain = text.trim().lower_ascii().replace("−", "-")
  sign = if plain.starts_with("-") { -1.0 } else { 1.0 }
  parts = try parts_of((plain.strip_prefix("-") else (plain.strip_prefix("+") else plain)).trim())
  if parts.is_empty() or parts.size > 3 { return none }

  var total = 0.0
  for place, part in parts {
    value = try part.digits.to_float()
    if not part.digits[0].is_digit() or (place > 0 and value >= 60.0) { return none }
    if not is_marked_as_its_place(parts, place) { return none }
    total += value / 60.0.powi(place)
  }

  (sign * total, parts.size)
}

// A number, and whatever comes between it and the next.
data Part { digits: Text = "", after: Text = "" }

fn Part.mark(self) -> Text { @after.replace(":", "").trim() }

// This is none unless the text begins with a number.
fn parts_of(text: Str) -> List<Part>? {
  var parts = List<Part>()
  for character in text.chars {
    is_digit = character.is_digit() or character == '.'
    if is_digit and (parts.last()?.after != "") { parts.push(Part {}) }
    if parts.is_empty() { return none }
    edit part = parts[parts.size - 1]
    if is_digit { part.digits.push_char(character) } else { part.after.push_char(character) }
  }

  parts
}

fn is_marked_as_its_place(parts: [Part], place: Size) -> Bool {
  match parts[place].mark() {
    "" => true
    // One of these may also follow the whole angle, as in 05:35:17h.
    "h" | "d" | "°" => place == 0 or (place == parts.size - 1 and parts[0].after == ":")
    "m" | "'" | "′" => place == 1
    "\"" | "''" | "′′" | "\u{2033}" => place == 2
    // Anywhere else, an S may mean south.
    "s" => place == 2 and parts[1].mark() == "m"
    else => false
  }
}
