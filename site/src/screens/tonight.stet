// The first screen: the sky as it stands, and the plan for the night.
import icons { Icon }
import locale
import /site/src/drawings/chain_map { PatternRow }
import /site/src/drawings/sky_map { Pin, SkyMap }
import /site/src/evening/outing { cloud_minutes }
import /site/src/state/catalog
import /site/src/state/clock { time_text }
import /site/src/state/screen
import /site/src/state/session
import /site/src/state/settings
import ./next_up { NextUp }
import ./plan { Plan }
import ./time_slider { TimeSlider }

// More labels than this would bury the stars.
const most_pins = 14

pub view Tonight() {
  <div class="tonight">
    <header class="intro">
      <p class="eyebrow">
        "The night of {locale.moment_date(clock.moment(clock.night.span.from), :long)}"
      </p>
      <h2>{summary()}</h2>
      <p>
        "Each is reached by a chain of overlapping views, drawn as your "
        if settings.scope.has_finder {
          "finder and eyepiece show them."
        } else {
          "eyepiece shows them."
        }
      </p>
      if clock.night.darkness is :twilight {
        <p class="news">"It never gets fully dark tonight, so these are the darkest hours."</p>
      }
      if session.upcoming is some(hunt) {
        <div class="preview">
          <PatternRow chain={hunt.chain} step={hunt.step} orientations={settings.orientations}/>
        </div>
      }
      <NextUp/>
      <Caveats/>
    </header>
    <Heavens/>
    <section class="listing"><Plan/></section>
  </div>
}

fn summary() -> Text {
  planned = session.entries.count(entry => entry.status is :planned(_, _))
  found = session.entries.count(entry => entry.status is :found)
  ahead = match planned {
    0 => "Nothing is planned"
    1 => "1 target, before it sets"
    else => "{planned} targets, before they set"
  }

  if found == 0 { ahead } else { "{found} found, {planned} to go" }
}

// What she has to know before she trusts this at a real telescope.
view Caveats() {
  <p class="caveats">
    if not clock.is_night { "It isn't dark yet, so this is a rehearsal. " }
    if catalog.is_made_up {
      "This sky is made up: "
      <button class="link" on.click={screen.show(:targets)}>"paste a real one"</button>
      ". "
    }
    if settings.is_place_guessed {
      "Your place is a guess: "
      <button class="link" on.click={screen.show(:setup)}>"set it"</button>
      "."
    }
  </p>
}

view Heavens() {
  var is_marking = false
  live lit = session.upcoming?.chain.target.name
  live pins = session.entries
    .filter(
      entry => entry.status is not :found and session.conditions.is_up(entry.prospect.target.at)
    )
    .map(entry => entry.prospect.target)
    .map(target => Pin { label: target.name, at: target.at, is_lit: target.name == @lit })

  <section class="heavens" class.marking={@is_marking}>
    <SkyMap
      sky={catalog.sky}
      conditions={session.conditions}
      pins={@pins[..min(@pins.size, most_pins)]}
      label="The sky at {time_text(clock.now)}"
      on.point={if @is_marking { session.add_cloud(value) }}
    />
    <TimeSlider/>
    <div class="row">
      <button
        class="ghost small"
        aria-pressed={@is_marking}
        on.click={@is_marking = not @is_marking}
      >
        <Icon name={icons.cloud}/>"Mark clouds"
      </button>
      if not session.conditions.clouds.is_empty() {
        <button class="ghost small" on.click={session.clear_clouds()}>"The sky has cleared"</button>
      }
      if @is_marking {
        <small>"Tap the map. A cloud lasts {cloud_minutes} minutes."</small>
      }
    </div>
  </section>
}
