// A MultiSelect for a list of names, which marks no offer while it's empty, until she steers to one
// with the arrow keys. MultiSelect always marks its first option, and has no setting to stop that.
// So until she steers it's given no options, and a stand-in for its list shows them, opening and
// closing as that would.
import browser
import unicode
import widgets/combobox { Listbox, MultiSelect, Option }
import /site/src/pasting/typed_list { Offer }

type State =
  // The stand-in has the offers, so none is marked.
  | empty
  // It's still empty, but she has pressed an arrow key, and MultiSelect has the offers.
  | steered
  // She has typed something, and MultiSelect has the offers.
  | has_text

// `on.change` is given all the names that she now asks for, as she wrote them.
pub view NameField(
  listed: [Text],
  offers: [Offer],
  splits_names: Bool,
  notice: Str,
  on.search: Text,
  on.change: List<Text>,
  ...MultiSelect,
) {
  var state = State.empty

  // A pasted list empties the field, which closes the stand-in, though it has to stay as it was.
  var was_open_before_paste = false

  live chosen = listed.map(name => Option { value: name, label: name })
  live options = offers.map(offer => option_for(offer))
  live is_standing_in = @state == :empty or (@state == :steered and offers.is_empty())
  live stand_in =
    combobox.choices(if @is_standing_in { @options } else { [] }, on.pick: hand_over(value))

  // It stays open after a pasted list, so it mustn't cover the notice.
  live above_stand_in = if notice.is_empty() { "#name-field" } else { "#name-notice" }

  fn open_unmarked() {
    if @state == :steered { @state = :empty }
    @stand_in.open()
  }

  fn close() {
    if @state == :steered { @state = :empty }
    @stand_in.close()
  }

  fn steer() {
    if @state == :empty { @state = :steered }
    @stand_in.open()
  }

  // The space that she types after a comma leaves the field as good as empty.
  fn search(typed: Str) {
    @state = if unicode.trim(typed).is_empty() { :empty } else { :has_text }
    close()
    on.search(if @state == :empty { "" } else { typed })
  }

  // An offer that adds nothing changes nothing, even while she's correcting a listed name.
  fn change(picked: [Option]) {
    if picked.any(option => names_of(option).is_empty()) { return }
    on.change(picked.flat_map(option => names_of(option)))
  }

  // MultiSelect makes the pick itself, since it also clears its text and tells a screen reader.
  action hand_over(option: Option) {
    skip if running

    index = @options.find(option) else return
    steer()
    await next_draw()
    Window.click_match("[role=listbox] [role=option]", index)
  }

  // Those that capture run before MultiSelect's own handlers, and the rest run after them.
  fn listen(input: HTMLElement) {
    input.on_input(_ => open_unmarked())
    input.on_paste(_ => @was_open_before_paste = @stand_in.is_open, capture: true)
    input.on_keydown(key => {
      // Even with no options, Enter would take off her list a name that she's erased to correct it.
      if key.key == "Enter" and @is_standing_in { key.stop_propagation() }

      // Up goes on from the first option to the last, while Down has to stop at the first.
      if key.key == "ArrowUp" { steer() }
    }, capture: true)
  }

  <MultiSelect
    id="name-field"
    // This is what makes a comma or a semicolon end a name.
    allows_custom={splits_names}
    chosen={@chosen}
    options={if @is_standing_in { [] } else { @options }}
    on.search={search(value)}
    on.change={change(value)}
    on.mount={listen(element)}
    on.click={open_unmarked()}
    on.paste={if @was_open_before_paste { open_unmarked() } else { close() }}
    on.blur={close()}
    on.keydown.escape={close()}
    on.keydown.down={steer()}
    ...
  />
  <p id="name-notice" class="news" role="status">{notice}</p>
  <Listbox list={@stand_in} anchor={:element(@above_stand_in)}>
    view row(option) { {option.label} }
  </Listbox>
}

// An option can only hold text, so its value is always the names that it puts on her list, a line
// for each. That's so of a chip too, and of what MultiSelect makes of her own words.
fn option_for(offer: Offer) -> Option {
  Option { value: offer.adds.join("\n"), label: offer.label }
}

fn names_of(option: Option) -> List<Text> { option.value.lines().map(name => Text(name)) }
