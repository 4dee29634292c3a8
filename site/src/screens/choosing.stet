// The screen for choosing a sky, and the targets in it.
import fields
import extra/data_table
import /site/src/pasting/typed_list { can_be_split, loose_match, offers_for }
import /site/src/state/catalog
import /site/src/state/clock
import /site/src/state/targets
import ./name_field { NameField }
import ./sky_choice { SkyChoice }

pub view Choosing() {
  <div class="choosing">
    <div class="side"><Wanted/><SkyChoice/></div>
    <Browse/>
  </div>
}

view Wanted() {
  var typed = ""
  var unknown = List<Text>()

  live offers = offers_for(catalog.sky, @typed, targets.wanted_names)
  live notice = if @unknown.is_empty() {
    ""
  } else {
    "This sky has no target called {@unknown.join(" or ")}."
  }

  fn choose(names: [Text]) {
    @unknown = names.filter(name => loose_match(catalog.sky, name) is none)
    targets.want_only(names.filter_map(name => loose_match(catalog.sky, name)?.name))
  }

  <section>
    <h2>"Your list"</h2>
    <NameField
      aria-label="Add targets"
      placeholder="Type a name, or paste a list"
      listed={targets.wanted_names}
      offers={@offers}
      splits_names={can_be_split(catalog.sky, @typed)}
      notice={@notice}
      on.search={@typed = value}
      on.change={choose(value)}
    />
    <div class="row">
      <button disabled={targets.wanted.is_empty()} on.click={targets.replace_list([])}>
        "Clear the list"
      </button>
      <button class="ghost" on.click={targets.replace_list(targets.suggested)}>
        "Suggest a list for tonight"
      </button>
    </div>
  </section>
}

data Listing { name: Text, kind: Text, magnitude: F64?, highest: Int }
pub Listing is fields.Fields

view Browse() {
  live listings = catalog.sky.targets.map(target => Listing {
    name: target.name,
    kind: target.kind.label,
    magnitude: target.magnitude,
    highest: clock.night.peak_altitude(target.at).round().to_int_clamped(),
  })

  live columns = [
    data_table.column("name", "Name"),
    data_table.column("kind", "Kind", filter: true),
    data_table.column("magnitude", "Magnitude", numeric: true, searchable: false),
    data_table.column("highest", "Highest tonight", numeric: true, searchable: false),
    data_table.actions_column("On your list", width: 104),
  ]

  live table =
    data_table.table(@listings, listing => listing.name, @columns, default_sort: "-highest")

  <section class="browse">
    <h2>"Everything in this sky"</h2>
    <div class="row">
      <data_table.Search table={@table} label="Search the targets"/>
      <data_table.Filter table={@table} field="kind"/>
    </div>
    <data_table.Table table={@table} label="Targets">
      view cell(listing, field) {
        match field {
          "magnitude" => if listing.magnitude is some(magnitude) { "{magnitude.to_fixed(1)}" }
          "highest" => if listing.highest > 0 { "{listing.highest}°" } else { "Not up" }
          "actions" => <Toggle name={listing.name}/>
          else => "{@table.cell_text(listing, field)}"
        }
      }
    </data_table.Table>
    <data_table.Footer table={@table}/>
  </section>
}

view Toggle(name: Str) {
  is_wanted = targets.is_wanted(name)

  <button
    class="small toggle"
    aria-label="List {name}"
    aria-pressed={is_wanted}
    on.click={targets.toggle(name)}
  >
    if is_wanted { "Listed" } else { "Add" }
  </button>
}
