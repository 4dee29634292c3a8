// Choosing between the made-up sky and a catalog of her own.
import icons { Icon }
import uploads
import widgets/dialog
import /site/src/pasting/angles { Unit }
import /site/src/pasting/example { orion }
import /site/src/pasting/rows { Reading }
import /site/src/state/catalog

const most_problems_shown = 4

pub view SkyChoice() {
  var is_pasting = false

  <section class="sky-choice">
    <h2>"Your sky"</h2>
    <p>{about_the_sky()}</p>
    <div class="row">
      <button on.click={@is_pasting = true}>
        <Icon name={icons.clipboard_paste}/>
        if catalog.pasted.text.is_empty() { "Paste a catalog" } else { "Open your catalog" }
      </button>
      if not catalog.is_made_up {
        <button class="ghost" on.click={catalog.use_made_up()}>"Use the made-up sky"</button>
      }
    </div>
    if @is_pasting { <Pasting on.close={@is_pasting = false}/> }
  </section>
}

fn about_the_sky() -> Text {
  if catalog.is_made_up {
    return "This sky is made up, for practice. To hop across the real one, paste a catalog."
  }

  "Your catalog has {tally(catalog.sky.listed.size, catalog.sky.targets.size)}."
}

fn tally(stars: Int, targets: Int) -> Text {
  "{stars.with_noun("star", "stars")} and {targets.with_noun("target", "targets")}"
}

// A stray click outside mustn't throw away what she has pasted, so this is an alert dialog.
view Pasting(on.close) {
  var text = catalog.pasted.text
  var unit = catalog.pasted.unit
  var trouble = ""
  live reading = rows.read(@text, @unit)

  action open(file: File) {
    restart if running

    contents = await Files.read_text(file)
    @trouble = if contents is none { "That file isn't plain text." } else { "" }
    if contents is some(read) { @text = read }
  }

  fn use_it() {
    catalog.use_pasted(@text, @unit)
    on.close()
  }

  <dialog.AlertDialog class="pasting" aria-label="Your catalog" on.close={on.close()}>
    <h2>"Your catalog"</h2>
    <p>
      "The first line names the columns: ra, dec and mag, and any of name, type and size. "
      "A line with a type, such as galaxy, is a target. The rest are stars."
    </p>
    <textarea
      aria-label="Catalog"
      autofocus
      spellcheck="false"
      wrap="off"
      placeholder="name, ra, dec, mag, type"
      value={edit @text}
    ></textarea>
    <div class="row">
      <uploads.FileButton multiple={false} on.files={for file in value { open(file) }}>
        "Open a file"
      </uploads.FileButton>
      if @text.is_blank() {
        <button class="ghost" on.click={@text = orion}>"Try an example"</button>
      }
      <select class="end" aria-label="Unit of right ascension" value={edit @unit}>
        for choice in Unit.all {
          <option value={choice.name}>"A decimal ra is in {choice.name}"</option>
        }
      </select>
    </div>
    <p class="news" role="alert">{@trouble}</p>
    <p class="news" role="status">
      if @unit == :degrees and @reading.may_be_in_hours() {
        "Every decimal ra is 24 or less, so they may be in hours."
      }
    </p>
    <Report reading={@reading}/>
    <footer class="row">
      <button class="ghost end" on.click={on.close()}>"Cancel"</button>
      <button
        class="primary"
        disabled={@reading.stars.is_empty() or @reading.targets.is_empty()}
        on.click={use_it()}
      >
        "Use this catalog"
      </button>
    </footer>
  </dialog.AlertDialog>
}

view Report(reading: Reading) {
  shown = reading.problems[..min(reading.problems.size, most_problems_shown)]

  <div class="report" role="status">
    <p>
      "{tally(reading.stars.size, reading.targets.size)}."
      if reading.stars.is_empty() or reading.targets.is_empty() {
        " It needs at least one of each."
      }
    </p>
    if reading.first_unknown_type is some(first) {
      <p>{about_unknown_types(reading.unknown_types(), first)}</p>
    }
    <ul>
      for problem in shown key problem.line {
        <li>"Line {problem.line} is left out: {problem.reason}."</li>
      }
      if reading.problems.size > shown.size {
        <li>"And {reading.problems.size - shown.size} more."</li>
      }
    </ul>
  </div>
}

fn about_unknown_types(count: Size, first: Str) -> Text {
  if count == 1 {
    return "1 was taken for a target though its type, \"{first}\", isn't known."
  }

  "{count.with_commas()} were taken for targets though their types aren't known. "
    + "The first such type is \"{first}\"."
}
