// Reads the names that she types into "Add targets", and says what to offer for them.
import text_search
import unicode
import /site/src/sky/bodies { Target }
import /site/src/sky/sky { Sky }

const most_offers = 8

// A choice under the field, and the names that taking it adds to her list. It has several for a
// list that's still in the field, and none if it only says that a name is already listed.
pub data Offer { label: Text, adds: List<Text> }

// Enter takes the first, so any whole names that she has typed come first.
pub fn offers_for(sky: Sky, typed: Str, listed: [Text]) -> List<Offer> {
  names = names_in(sky, typed)
  others = sky.targets.filter(target => {
    text_search.contains(target.name, typed)
      and not names.has(target.name)
      and not listed.has(target.name)
  })

  var offers = others[..min(others.size, most_offers)].map(target => offer_of([target.name]))
  if whole_offer(sky, names, listed) is some(first) { offers.insert(0, first) }
  offers.truncate(most_offers)
  offers
}

// The offer of just what she has typed. One that's already listed still has an offer, or Enter
// would take the next.
fn whole_offer(sky: Sky, names: [Text], listed: [Text]) -> Offer? {
  are_whole = names.all(name => sky.target_named(name) is not none)
  if names.is_empty() or not (are_whole or names.any(name => is_divided(name))) { return none }
  if names is [name] and listed.has(name) {
    return Offer { label: "{name} (already listed)", adds: [] }
  }

  offer_of(names)
}

fn offer_of(names: [Text]) -> Offer { Offer { label: names.join(" + "), adds: names } }

// The target with just this name, or else the first whose name differs only in capitals and spaces.
// So "m 31" finds M31.
pub fn loose_match(sky: Sky, typed: Str) -> Target? {
  if sky.target_named(typed) is some(target) { return target }
  wanted = loosely(typed)
  sky.targets.first_where(target => loosely(target.name) == wanted)
}

// The names in a list, spelled as the sky has them if it does. A comma or a semicolon ends one,
// unless it's part of one.
fn names_in(sky: Sky, typed: Str) -> List<Text> {
  known = divided_names(sky)
  divided = Set.of(known)
  most_pieces = known.map(name => ends_of_pieces(name).size).max() else 1
  ends = ends_of_pieces(typed)
  var names = List<Text>(), start = 0
  for index, nearest in ends {
    if nearest < start { continue }
    reach = ends[index..min(index + most_pieces, ends.size)]
    end = reach.last_where(it => divided.has(loosely(typed[start..it]))) else nearest
    name = typed[start..end].trim()
    if not name.is_empty() { names.push(loose_match(sky, name)?.name else name) }
    start = end + 1
  }

  names
}

// Whether a comma or a semicolon that she types next ends a name. It doesn't if this text has a
// divided name, or ends with the beginning of one that gets as far as its first division.
pub fn can_be_split(sky: Sky, typed: Str) -> Bool {
  if is_divided(typed) and names_in(sky, typed).any(is_divided) { return false }
  starts = [0] + ends_of_pieces(typed).map(end => min(end + 1, typed.size))
  tails = starts.map(start => loosely(typed[start..])).filter(tail => not tail.is_empty())
  not divided_names(sky).any(name => {
    tails.any(tail => name.starts_with(tail) and tail.size >= ends_of_pieces(name)[0])
  })
}

// A name is divided if it has a comma or a semicolon in it, as "Box, The" does.
fn is_divided(name: Str) -> Bool { name.has(',') or name.has(';') }

fn divided_names(sky: Sky) -> List<Text> {
  sky.targets.filter(target => is_divided(target.name)).map(target => loosely(target.name))
}

// Where each comma or semicolon is, and then where the text ends.
fn ends_of_pieces(text: Str) -> List<Int> {
  var ends = List<Int>()
  for index, byte in text.bytes {
    if byte is ',' | ';' { ends.push(index) }
  }

  ends.push(text.size)
  ends
}

fn loosely(name: Str) -> Text { unicode.lower(name).replace(" ", "") }
