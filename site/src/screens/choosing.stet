// The screen for choosing a sky, and the targets in it.
import fields
import text_search
import extra/data_table
import widgets/combobox { Option }
import /site/src/sky/sky { is_divided }
import /site/src/state/catalog
import /site/src/state/clock
import /site/src/state/targets
import ./name_field { NameField }
import ./sky_choice { SkyChoice }

const most_options = 8

// The value of an option that adds nothing. Every target has a name.
const no_target = ""

pub view Choosing() {
  <div class="choosing">
    <div class="side"><Wanted/><SkyChoice/></div>
    <Browse/>
  </div>
}

view Wanted() {
  var typed = ""
  var unknown = List<Text>()

  live chosen = targets.wanted.map(target => option(target.name))
  live offered = options_for(@typed)
  live notice = if @unknown.is_empty() {
    ""
  } else {
    "This sky has no target called {@unknown.join(" or ")}."
  }

  fn choose(values: [Text]) {
    if values.has(no_target) { return }
    names = values.flat_map(value => value.lines().map(name => Text(name)))
    @unknown = names.filter(name => catalog.sky.target_called(name) is none)
    targets.want_only(names.filter_map(name => catalog.sky.target_called(name)?.name))
  }

  <section>
    <h2>"Your list"</h2>
    <NameField
      aria-label="Add targets"
      placeholder="Type a name, or paste a list"
      // This is what makes a comma or a semicolon end a name.
      allows_custom={not catalog.sky.has_a_name_divided_in(@typed)}
      chosen={@chosen}
      options={@offered}
      notice={@notice}
      on.search={@typed = value}
      on.change={choose(value.map(picked => picked.value))}
    />
    <div class="row">
      <button disabled={targets.wanted.is_empty()} on.click={targets.replace_list([])}>
        "Clear the list"
      </button>
      <button class="ghost" on.click={targets.replace_list(targets.suggested)}>
        "Suggest a list for tonight"
      </button>
    </div>
  </section>
}

// Enter takes the first, so any whole names that she has typed come first.
fn options_for(typed: Str) -> List<Option> {
  names = catalog.sky.names_in(typed)
  others = catalog.sky.targets.filter(target => {
    text_search.contains(target.name, typed)
      and not names.has(target.name)
      and not targets.is_wanted(target.name)
  })

  var options = others[..min(others.size, most_options)].map(target => option(target.name))
  if first_option(names) is some(first) { options.insert(0, first) }
  options.truncate(most_options)
  options
}

// Several names are still in the field if one has a comma in it, or could have. Their option has a
// line of its value for each.
fn first_option(names: [Text]) -> Option? {
  are_whole = names.all(name => catalog.sky.target_named(name) is not none)
  if names.is_empty() or not (are_whole or names.any(name => is_divided(name))) { return none }

  // MultiSelect hides an option that's already chosen, which would leave Enter to take the next.
  if names is [name] and targets.is_wanted(name) {
    return Option { value: no_target, label: "{name} (already listed)" }
  }

  Option { value: names.join("\n"), label: names.join(" + ") }
}

fn option(name: Str) -> Option { Option { value: name, label: name } }

data Listing { name: Text, kind: Text, magnitude: F64?, highest: Int }
pub Listing is fields.Fields

view Browse() {
  live listings = catalog.sky.targets.map(target => Listing {
    name: target.name,
    kind: target.kind.label,
    magnitude: target.magnitude,
    highest: clock.night.peak_altitude(target.at).round().to_int_clamped(),
  })

  live columns = [
    data_table.column("name", "Name"),
    data_table.column("kind", "Kind", filter: true),
    data_table.column("magnitude", "Magnitude", numeric: true, searchable: false),
    data_table.column("highest", "Highest tonight", numeric: true, searchable: false),
    data_table.actions_column("On your list", width: 104),
  ]

  live table =
    data_table.table(@listings, listing => listing.name, @columns, default_sort: "-highest")

  <section class="browse">
    <h2>"Everything in this sky"</h2>
    <div class="row">
      <data_table.Search table={@table} label="Search the targets"/>
      <data_table.Filter table={@table} field="kind"/>
    </div>
    <data_table.Table table={@table} label="Targets">
      view cell(listing, field) {
        match field {
          "magnitude" => if listing.magnitude is some(magnitude) { "{magnitude.to_fixed(1)}" }
          "highest" => if listing.highest > 0 { "{listing.highest}°" } else { "Not up" }
          "actions" => <Toggle name={listing.name}/>
          else => "{@table.cell_text(listing, field)}"
        }
      }
    </data_table.Table>
    <data_table.Footer table={@table}/>
  </section>
}

view Toggle(name: Str) {
  is_wanted = targets.is_wanted(name)

  <button
    class="small toggle"
    aria-label="List {name}"
    aria-pressed={is_wanted}
    on.click={targets.toggle(name)}
  >
    if is_wanted { "Listed" } else { "Add" }
  </button>
}
