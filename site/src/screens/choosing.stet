// The screen for choosing a sky, and the targets in it.
import fields
import text_search
import extra/data_table
import widgets/combobox { Option }
import /site/src/state/catalog
import /site/src/state/clock
import /site/src/state/targets
import ./name_field { NameField }
import ./sky_choice { SkyChoice }

const most_options = 8

// The value of an option that adds nothing. Every target has a name.
const no_target = ""

pub view Choosing() {
  <div class="choosing">
    <div class="side"><Wanted/><SkyChoice/></div>
    <Browse/>
  </div>
}

view Wanted() {
  var typed = ""
  var unknown = List<Text>()

  live chosen = targets.wanted.map(target => option(target.name))
  live offered = options_for(@typed)
  live notice = if @unknown.is_empty() {
    ""
  } else {
    "This sky has no target called {@unknown.join(" or ")}."
  }

  fn choose(names: [Text]) {
    if names.has(no_target) { return }
    @unknown = names.filter(name => catalog.sky.target_called(name) is none)
    targets.want_only(names.filter_map(name => catalog.sky.target_called(name)?.name))
  }

  <section>
    <h2>"Your list"</h2>
    <NameField
      aria-label="Add targets"
      placeholder="Type a name, or paste a list"
      // This is what makes a comma or a semicolon end a name.
      allows_custom={not catalog.sky.has_a_name_divided_in(@typed)}
      chosen={@chosen}
      options={@offered}
      notice={@notice}
      on.search={@typed = value}
      on.change={choose(value.map(picked => picked.value))}
    />
    <div class="row">
      <button disabled={targets.wanted.is_empty()} on.click={targets.replace_list([])}>
        "Clear the list"
      </button>
      <button class="ghost" on.click={targets.replace_list(targets.suggested)}>
        "Suggest a list for tonight"
      </button>
    </div>
  </section>
}

// Enter takes the first, so a target whose whole name she has typed comes first.
fn options_for(typed: Str) -> List<Option> {
  named = catalog.sky.target_called(typed.trim())?.name
  others = catalog.sky.targets.filter(target => {
    text_search.contains(target.name, typed)
      and target.name != named
      and not targets.is_wanted(target.name)
  })

  var options = others[..min(others.size, most_options)].map(target => option(target.name))
  if named is some(name) { options.insert(0, first_option(name)) }
  options.truncate(most_options)
  options
}

// MultiSelect hides an option that's already chosen, which would leave Enter to take the next.
fn first_option(name: Str) -> Option {
  if not targets.is_wanted(name) { return option(name) }
  Option { value: no_target, label: "{name} (already listed)" }
}

fn option(name: Str) -> Option { Option { value: name, label: name } }

data Listing { name: Text, kind: Text, magnitude: F64?, highest: Int }
pub Listing is fields.Fields

view Browse() {
  live listings = catalog.sky.targets.map(target => Listing {
    name: target.name,
    kind: target.kind.label,
    magnitude: target.magnitude,
    highest: clock.night.peak_altitude(target.at).round().to_int_clamped(),
  })

  live columns = [
    data_table.column("name", "Name"),
    data_table.column("kind", "Kind", filter: true),
    data_table.column("magnitude", "Magnitude", numeric: true, searchable: false),
    data_table.column("highest", "Highest tonight", numeric: true, searchable: false),
    data_table.actions_column("On your list", width: 104),
  ]

  live table =
    data_table.table(@listings, listing => listing.name, @columns, default_sort: "-highest")

  <section class="browse">
    <h2>"Everything in this sky"</h2>
    <div class="row">
      <data_table.Search table={@table} label="Search the targets"/>
      <data_table.Filter table={@table} field="kind"/>
    </div>
    <data_table.Table table={@table} label="Targets">
      view cell(listing, field) {
        match field {
          "magnitude" => if listing.magnitude is some(magnitude) { "{magnitude.to_fixed(1)}" }
          "highest" => if listing.highest > 0 { "{listing.highest}°" } else { "Not up" }
          "actions" => <Toggle name={listing.name}/>
          else => "{@table.cell_text(listing, field)}"
        }
      }
    </data_table.Table>
    <data_table.Footer table={@table}/>
  </section>
}

view Toggle(name: Str) {
  is_wanted = targets.is_wanted(name)

  <button
    class="small toggle"
    aria-label="List {name}"
    aria-pressed={is_wanted}
    on.click={targets.toggle(name)}
  >
    if is_wanted { "Listed" } else { "Add" }
  </button>
}
