// What she has told the page about her yard and her telescope. It's kept in the browser.
import storage
import /site/src/evening/schedule { Stay }
import /site/src/eyepiece/lens { Mount, Orientation, Orientations }
import /site/src/hopping/conditions { Field, Instrument, Limit, NakedEye, Scope }
import /site/src/sky/earth { Compass, Place }
import /site/src/sky/horizon { Height, Horizon }
import ./saved_settings { SavedSettings, Settings }

live saved = storage.slot("settings", SavedSettings(Settings {}))
live current = @saved.value.opened()

fn change(entry: pure fn(edit Settings)) {
  @saved.change(it => {
    var settings = it.opened()
    entry(edit settings)
    it = SavedSettings(settings)
  })
}

// Until she gives her place, her time zone at least puts the night at about the right time.
var guessed_place = Place {
  latitude: 40.0,
  longitude: (F64(Window.utc_offset_minutes()) / 4.0 + 180.0).floor_mod(360.0) - 180.0,
}

pub live is_place_guessed = @current.place is none
pub live place = @current.place else @guessed_place
pub live horizon = @current.horizon
pub live scope = @current.scope
pub live orientations = @current.orientations
pub live stay = @current.stay

pub fn set_place(place: Place) { change(it => it.place = place) }

pub fn set_height(point: Compass, height: Height) {
  change(it => it.horizon.heights[Int(point)] = height)
}

pub fn set_stay(stay: Stay) { change(it => it.stay = stay) }

pub fn set_naked_eye(limit: NakedEye) { change(it => it.scope.naked_eye = limit) }

pub fn set_has_finder(has_finder: Bool) { change(it => it.scope.has_finder = has_finder) }

pub fn set_mount(mount: Mount) { change(it => it.orientations.mount = mount) }

pub fn set_field(instrument: Instrument, field: Field) {
  change(it => it.scope.optics(instrument).field = field)
}

pub fn set_limit(instrument: Instrument, limit: Limit) {
  change(it => it.scope.optics(instrument).limit = limit)
}

pub fn set_orientation(instrument: Instrument, orientation: Orientation) {
  change(it => it.orientations.of(instrument) = orientation)
}

pub fn flip(instrument: Instrument) {
  set_orientation(instrument, @orientations.of(instrument).flipped())
}

pub fn turn(instrument: Instrument, degrees: Int) {
  set_orientation(instrument, @orientations.of(instrument).turned(degrees))
}
