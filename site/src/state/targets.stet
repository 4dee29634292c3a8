// Her list of targets, and which of them she has found.
import storage
import widgets/toasts
import /site/src/evening/itinerary { suggestions }
import /site/src/evening/logbook { Logbook }
import ./catalog
import ./clock

// Each sky has its own, so that trying the made-up one loses nothing. A slot's key can't change.
live made_up_logbook = storage.slot("made-up logbook", Logbook {})
live real_logbook = storage.slot("logbook", Logbook {})

live current = if catalog.is_made_up { @made_up_logbook.value } else { @real_logbook.value }

fn write(entry: pure fn(edit Logbook)) { write_in(catalog.is_made_up, entry) }

fn write_in(is_made_up: Bool, entry: pure fn(edit Logbook)) {
  if is_made_up { @made_up_logbook.change(entry) } else { @real_logbook.change(entry) }
}

// A rehearsal mustn't cross anything off the real list.
var found_in_rehearsal = List<Text>()

task forget_rehearsal {
  restart on clock.is_rehearsal, clock.twilights, catalog.pasted

  @found_in_rehearsal.clear()
}

pub live suggested = suggestions(catalog.sky, clock.night)

live own_list = @current.list_in(catalog.sky)

pub live wanted = (@own_list else @suggested).filter_map(name => catalog.sky.target_named(name))

pub live found = if clock.is_rehearsal {
  @current.found + @found_in_rehearsal
} else {
  @current.found
}

pub live wanted_names = @wanted.map(target => target.name)

pub fn is_wanted(name: Str) -> Bool { @wanted_names.has(name) }

pub fn want_only(names: [Text]) {
  sky = catalog.sky
  write(it => it.want_only(sky, names))
}

pub fn toggle(name: Text) {
  others = @wanted_names.filter(other => other != name)
  want_only(if is_wanted(name) { others } else { others + [name] })
}

// Each replacement has an Undo of its own, which a later one mustn't take away.
pub action replace_list(names: List<Text>) {
  overlap if running

  (before, was_made_up) = (@wanted_names, catalog.is_made_up)
  want_only(names)
  if before.is_empty() or before == names { return }
  if await toasts.show_with_button("Your list was replaced.", "Undo") {
    write_in(was_made_up, it => it.put_back(before, names))
  }
}

pub fn mark_found(name: Text) {
  if clock.is_rehearsal { @found_in_rehearsal.push(name) } else { save_find(name) }
}

pub fn save_find(name: Text) {
  if @own_list is none { want_only(@suggested) }
  write(it => it.add_find(name))
}

// Each saved find that's erased has an Undo of its own. A rehearsed one isn't saved.
pub action unmark(name: Text) {
  overlap if running

  @found_in_rehearsal.retain(other => other != name)
  if not @current.found.has(name) { return }
  was_made_up = catalog.is_made_up
  write(it => it.found.retain(other => other != name))
  if await toasts.show_with_button("Your find of {name} was erased.", "Undo") {
    write_in(was_made_up, it => it.add_find(name))
  }
}
