// A MultiSelect that marks no offer while it's empty, until she steers to one with the arrow keys.
// MultiSelect always marks its first option, and has no setting to stop that. So until she steers
// it's given no options, and a stand-in for its list shows them, opening and closing as that would.
import browser
import unicode
import widgets/combobox { Listbox, MultiSelect, Option }

pub view NameField(
  chosen: [Option],
  options: [Option],
  allows_custom: Bool,
  notice: Str,
  on.search: Text,
  on.change: List<Option>,
  ...MultiSelect,
) {
  var is_empty = true
  var is_steering = false
  var was_open_for_paste = false

  live is_idle = @is_empty and (options.is_empty() or not @is_steering)
  live stand_in = combobox.choices(if @is_idle { options } else { [] }, on.pick: hand_over(value))

  // It stays open after a pasted list, so it mustn't cover the notice.
  live above_stand_in = if notice.is_empty() { "#name-field" } else { "#name-notice" }

  fn unmark(is_open: Bool) {
    @is_steering = false
    if is_open { @stand_in.open() } else { @stand_in.close() }
  }

  fn steer() {
    @is_steering = true
    @stand_in.open()
  }

  // The space that she types after a comma leaves the field as good as empty.
  fn search(typed: Str) {
    @is_empty = unicode.trim(typed).is_empty()
    unmark(false)
    on.search(if @is_empty { "" } else { typed })
  }

  // MultiSelect makes the pick itself, since it also clears its text and tells a screen reader.
  action hand_over(option: Option) {
    skip if running

    index = options.find(option) else return
    steer()
    await next_draw()
    Window.click_match("[role=listbox] [role=option]", index)
  }

  // Those that capture run before MultiSelect's own handlers, and the rest run after them.
  fn listen(input: HTMLElement) {
    input.on_input(_ => unmark(true))
    input.on_paste(_ => @was_open_for_paste = @stand_in.is_open, capture: true)
    input.on_keydown(key => {
      // Even with no options, Enter would take off her list a name that she's erased to correct it.
      if key.key == "Enter" and @is_idle { key.stop_propagation() }

      // Up goes on from the first option to the last, while Down has to stop at the first.
      if key.key == "ArrowUp" { steer() }
    }, capture: true)
  }

  <MultiSelect
    id="name-field"
    allows_custom={allows_custom}
    chosen={chosen}
    options={if @is_idle { [] } else { options }}
    on.search={search(value)}
    on.change={on.change(value)}
    on.mount={listen(element)}
    on.click={unmark(true)}
    on.paste={unmark(@was_open_for_paste)}
    on.blur={unmark(false)}
    on.keydown.escape={unmark(false)}
    on.keydown.down={steer()}
    ...
  />
  <p id="name-notice" class="news" role="status">{notice}</p>
  <Listbox list={@stand_in} anchor={:element(@above_stand_in)}>
    view row(option) { {option.label} }
  </Listbox>
}
