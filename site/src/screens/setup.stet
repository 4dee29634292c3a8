// Where she is, what she looks through, and what's in the way. Each change applies at once.
import browser
import icons { Icon }
import /site/src/drawings/sky_map { SkyMap }
import /site/src/eyepiece/lens { Mount, Orientation, Turn }
import /site/src/hopping/conditions { Instrument }
import /site/src/sky/earth { Compass, Place }
import /site/src/state/catalog
import /site/src/state/session
import /site/src/state/settings
import ./alignment { Alignment }

table ViewKind | label: Str            | is_mirrored: Bool | turn: Turn {
  reflector    | "Reflector or finder" | false             | 180
  diagonal     | "With a diagonal"     | true              | 0
  binoculars   | "Binoculars"          | false             | 0
}

pub view Setup() {
  <div class="setup">
    <Location/>
    <div class="instruments"><Telescope/><YourFinder/></div>
    <Skyline/>
  </div>
}

view Location() {
  var trouble = ""

  fn locate() {
    @trouble = ""
    position = await navigator.geolocation.current_position() catch _ {
      @trouble = "Your browser wouldn't say where you are, so please type it in."
      return
    }

    // A hundredth of a degree is more than the sky needs, and doesn't pinpoint her house.
    settings.set_place(Place {
      latitude: position.coords.latitude.round_to(2),
      longitude: position.coords.longitude.round_to(2),
    })
  }

  <section>
    <h2>"Your night"</h2>
    if settings.is_place_guessed {
      <p class="news">"This place is only a guess, from your time zone."</p>
    }
    <div class="pair">
      <Field label="Latitude" hint="To 90. South is negative.">
        <input
          value={settings.place.latitude}
          on.change={settings.set_place(Place { ..settings.place, latitude: value })}
        />
      </Field>
      <Field label="Longitude" hint="To 180. West is negative.">
        <input
          value={settings.place.longitude}
          on.change={settings.set_place(Place { ..settings.place, longitude: value })}
        />
      </Field>
    </div>
    <button on.click={await locate()}><Icon name={icons.locate_fixed}/>"Use my location"</button>
    <p class="news" role="status">{@trouble}</p>
    <Field label="Minutes for each target" hint="From 5 to 120, to hop there and have a look.">
      <input inputmode="numeric" value={settings.stay} on.change={settings.set_stay(value)}/>
    </Field>
  </section>
}

view Telescope() {
  <section>
    <h2>
      if settings.scope.has_finder { "Your telescope and eyepiece" } else { "Your telescope" }
    </h2>
    <Field
      label="Field of view, in degrees"
      hint={
        if settings.scope.has_finder {
          "From 0.3 to 10. This is the eyepiece's."
        } else {
          "From 0.3 to 10. Use your widest eyepiece, or your finder."
        }
      }
    >
      <input
        inputmode="decimal"
        value={settings.scope.eyepiece.field}
        on.change={settings.set_field(:eyepiece, value)}
      />
    </Field>
    <div class="pair">
      <Field label="Faintest star" hint="Magnitude 3 to 13. No hop relies on a fainter one.">
        <input
          inputmode="decimal"
          value={settings.scope.eyepiece.limit}
          on.change={settings.set_limit(:eyepiece, value)}
        />
      </Field>
      <Field label="Faintest first star" hint="Magnitude 1 to 6. You aim at it by eye.">
        <input
          inputmode="decimal"
          value={settings.scope.naked_eye}
          on.change={settings.set_naked_eye(value)}
        />
      </Field>
    </div>
    <Mounting/>
  </section>
}

view Mounting() {
  <label>
    "Mount"
    <select value={settings.orientations.mount} on.change={settings.set_mount(value)}>
      for mount in Mount.all { <option value={mount.name}>{mount.label}</option> }
    </select>
  </label>
  <KindOfView instrument={:eyepiece} label="Kind of view"/>
  <small>
    "To check, leave the telescope still. The stars should drift toward the drawing's W."
  </small>
}

view KindOfView(instrument: Instrument, label: Str) {
  <div class="optics" role="group" aria-label={label}>
    for kind in ViewKind.all {
      orientation = Orientation { is_mirrored: kind.is_mirrored, turn: kind.turn }
      <button
        aria-pressed={settings.orientations.of(instrument) == orientation}
        on.click={settings.set_orientation(instrument, orientation)}
      >
        {kind.label}
      </button>
    }
  </div>
  <Alignment instrument={instrument}/>
}

view YourFinder() {
  <section class="finder">
    <h2>"Your finder"</h2>
    <label>
      <input
        type="checkbox"
        checked={settings.scope.has_finder}
        on.change={settings.set_has_finder(checked)}
      />
      "I have a finder"
    </label>
    if settings.scope.has_finder {
      <div class="pair">
        <Field label="Finder's field, in degrees" hint="From 0.3 to 10.">
          <input
            inputmode="decimal"
            value={settings.scope.finder.field}
            on.change={settings.set_field(:finder, value)}
          />
        </Field>
        <Field label="Finder's faintest star" hint="Magnitude 3 to 13.">
          <input
            inputmode="decimal"
            value={settings.scope.finder.limit}
            on.change={settings.set_limit(:finder, value)}
          />
        </Field>
      </div>
      <KindOfView instrument={:finder} label="Finder's kind of view"/>
    }
  </section>
}

view Skyline() {
  <section>
    <h2>"Your horizon"</h2>
    <p>
      "How many degrees up do the trees and roofs reach, from 0 to 80? A fist at arm's length is about 10."
    </p>
    <div class="heights">
      for point in Compass.all {
        <label>
          {point.label}
          <input
            inputmode="numeric"
            aria-label="Horizon to the {point.title}"
            value={settings.horizon.heights[Int(point)]}
            on.change={settings.set_height(point, value)}
          />
        </label>
      }
    </div>
    <div class="skyline">
      <SkyMap
        sky={catalog.sky}
        conditions={session.conditions}
        pins={[]}
        label="The sky inside your horizon"
      />
    </div>
  </section>
}

// The hint is outside the label, so that it isn't part of the field's name.
view Field(label: Str, hint: Str, children: view()) {
  <div class="field"><label>{label} children()</label><small>{hint}</small></div>
}
