// What she has told the page about her yard and her telescope. It's kept in the browser.
import json { Json }
import storage
import /site/src/evening/schedule { Stay }
import /site/src/eyepiece/lens { Orientation, Orientations }
import /site/src/hopping/conditions { Scope }
import /site/src/sky/earth { Compass, Place }
import /site/src/sky/horizon { Height, Horizon }

pub data Settings {
  place: Place? = none,
  horizon: Horizon = Horizon.level(10),
  scope: Scope = Scope {},
  orientation: Orientation = Orientation {},
  stay: Stay = 30,
}

Settings is Json

live saved = storage.slot("settings", Settings {})

// Until she gives her place, her time zone at least puts the night at about the right time.
var guessed_place = Place {
  latitude: 40.0,
  longitude: (F64(Window.utc_offset_minutes()) / 4.0 + 180.0).floor_mod(360.0) - 180.0,
}

pub live is_place_guessed = @saved.value.place is none
pub live place = @saved.value.place else @guessed_place
pub live horizon = @saved.value.horizon
pub live scope = @saved.value.scope
pub live orientation = @saved.value.orientation
pub live orientations = Orientations { eyepiece: @orientation }
pub live stay = @saved.value.stay

pub fn set_place(place: Place) { @saved.change(it => it.place = place) }

pub fn set_height(point: Compass, height: Height) {
  @saved.change(it => it.horizon.heights[Int(point)] = height)
}

pub fn set_scope(scope: Scope) { @saved.change(it => it.scope = scope) }

pub fn set_stay(stay: Stay) { @saved.change(it => it.stay = stay) }

pub fn set_orientation(orientation: Orientation) {
  @saved.change(it => it.orientation = orientation)
}

pub fn flip() { set_orientation(@orientation.flipped()) }

pub fn turn(degrees: Int) { set_orientation(@orientation.turned(degrees)) }
