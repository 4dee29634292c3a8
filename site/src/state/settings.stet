// What she has told the page about her yard and her telescope. It's kept in the browser.
import json { Json }
import storage
import /site/src/evening/schedule { Stay }
import /site/src/eyepiece/lens { Orientation, Orientations, Turn }
import /site/src/hopping/conditions { Instrument, Scope }
import /site/src/sky/earth { Compass, Place }
import /site/src/sky/horizon { Height, Horizon }

pub data Settings {
  place: Place? = none,
  horizon: Horizon = Horizon.level(10),
  scope: Scope = Scope {},
  // This is the eyepiece's, and has the mount that the finder shares.
  orientation: Orientation = Orientation {},
  is_finder_mirrored: Bool = false,
  finder_turn: Turn = 180,
  stay: Stay = 30,
}

Settings is Json

live saved = storage.slot("settings", Settings {})

// Until she gives her place, her time zone at least puts the night at about the right time.
var guessed_place = Place {
  latitude: 40.0,
  longitude: (F64(Window.utc_offset_minutes()) / 4.0 + 180.0).floor_mod(360.0) - 180.0,
}

pub live is_place_guessed = @saved.value.place is none
pub live place = @saved.value.place else @guessed_place
pub live horizon = @saved.value.horizon
pub live scope = @saved.value.scope

pub live orientations = Orientations {
  eyepiece: @saved.value.orientation,
  is_finder_mirrored: @saved.value.is_finder_mirrored,
  finder_turn: @saved.value.finder_turn,
}

pub live stay = @saved.value.stay

pub fn set_place(place: Place) { @saved.change(it => it.place = place) }

pub fn set_height(point: Compass, height: Height) {
  @saved.change(it => it.horizon.heights[Int(point)] = height)
}

pub fn set_scope(scope: Scope) { @saved.change(it => it.scope = scope) }

pub fn set_stay(stay: Stay) { @saved.change(it => it.stay = stay) }

pub fn set_orientation(instrument: Instrument, orientation: Orientation) {
  @saved.change(it => match instrument {
    :finder => (it.is_finder_mirrored, it.finder_turn) = (orientation.is_mirrored, orientation.turn)
    :eyepiece => it.orientation = orientation
  })
}

pub fn flip(instrument: Instrument) {
  set_orientation(instrument, @orientations.of(instrument).flipped())
}

pub fn turn(instrument: Instrument, degrees: Int) {
  set_orientation(instrument, @orientations.of(instrument).turned(degrees))
}
