// Her list of targets, and her finds. All of her catalogs share one, so it may have names that
// aren't in the one that's in use.
import json { Json }
import /site/src/sky/sky { Sky }

pub data Logbook {
  // This is the list as she last saw it. It's none until she changes it or finds something.
  wanted: List<Text>? = none,
  // These are on her list too, but the catalog that she had then didn't have them.
  set_aside: List<Text> = [],
  found: List<Text> = [],
}

Logbook is Json

fn Logbook.names(self) -> List<Text> { (@wanted else []) + @set_aside }

// The part of her list that's in this sky. It's none if there's nothing there, and she hasn't
// emptied it herself.
pub fn Logbook.list_in(self, sky: Sky) -> List<Text>? {
  known = once_each(@names().filter(name => is_in(sky, name)))
  is_emptied = @wanted is some(names) and names.is_empty()
  if known.is_empty() and not is_emptied { none } else { known }
}

// Replaces that part.
pub fn Logbook.want_only(edit self, sky: Sky, names: [Text]) {
  // A target that she couldn't see on her list is never taken off it.
  claim every name in (old self).names() { is_in(sky, name) or @set_aside.has(name) }
  claim @wanted is some(listed) and every name in names { listed.has(name) }
  claim identical(@found, old @found)

  @set_aside = @names().filter(name => not is_in(sky, name))
  @wanted = once_each(names)
}

// Undoes the replacing of the list `before`, and keeps whatever else she has added since.
pub fn Logbook.put_back(edit self, before: [Text], replacement: [Text]) {
  @wanted = once_each(before + (@wanted else []).filter(name => not replacement.has(name)))
}

pub fn Logbook.add_find(edit self, name: Text) {
  claim every other: Text {
    @found.has(other) == (other == name or (old @found).has(other))
  }

  claim identical(self, Logbook { ..old self, found: @found })

  if not @found.has(name) { @found.push(name) }
}

fn is_in(sky: Sky, name: Str) -> Bool { sky.target_named(name) is not none }

fn once_each(names: [Text]) -> List<Text> { Set.of(names).into_list() }
