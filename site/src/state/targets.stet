// Her list of targets, and which of them she has found.
import json { Json }
import storage
import /site/src/evening/itinerary { suggestions }
import ./catalog
import ./clock

// Until she changes the list or finds something, it's none, and the page suggests one.
data Logbook { wanted: List<Text>? = none, found: List<Text> = [] }
Logbook is Json

// Each sky has its own, so that trying the made-up one loses nothing.
live saved =
  storage.slot(if catalog.is_made_up { "made-up logbook" } else { "logbook" }, Logbook {})

// A rehearsal mustn't cross anything off the real list.
var found_in_rehearsal = List<Text>()

live suggested = suggestions(catalog.sky, clock.night)

pub live wanted =
  (@saved.value.wanted else @suggested).filter_map(name => catalog.sky.target_named(name))

pub live found = if clock.is_rehearsal {
  @saved.value.found + @found_in_rehearsal
} else {
  @saved.value.found
}

pub fn mark_found(name: Text) {
  if clock.is_rehearsal { return @found_in_rehearsal.push(name) }
  shown = @suggested
  @saved.change(it => {
    it.wanted = it.wanted else shown
    it.found.push(name)
  })
}

pub fn unmark(name: Text) {
  @found_in_rehearsal.retain(other => other != name)
  @saved.change(it => it.found.retain(other => other != name))
}
