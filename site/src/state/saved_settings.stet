// Her settings, and the layout that the browser keeps them in.
import json { Json }
import /site/src/evening/schedule { Stay }
import /site/src/eyepiece/lens { Mount, Orientation, Orientations, Turn }
import /site/src/hopping/conditions { Field, Limit, NakedEye, Optics, Scope }
import /site/src/sky/earth { Place }
import /site/src/sky/horizon { Horizon }

pub data Settings {
  place: Place? = none,
  horizon: Horizon = Horizon.level(10),
  scope: Scope = Scope {},
  orientations: Orientations = Orientations {},
  stay: Stay = 30,
}

// Every version of the page has saved this layout, or a part of it, so it stays as it is whatever
// shape `Settings` takes. A default here is what a missing field means.
pub type SavedSettings {
  place: Place? = none,
  horizon: Horizon = Horizon.level(10),
  scope: SavedScope = SavedScope {},
  orientation: SavedOrientation = SavedOrientation {},
  is_finder_mirrored: Bool = false,
  finder_turn: Turn = 180,
  stay: Stay = 30,
}

pub SavedSettings is Json

// `field` and `limit` are the eyepiece's.
data SavedScope {
  field: Field = 2.5,
  limit: Limit = 9.5,
  naked_eye: NakedEye = 3.0,
  has_finder: Bool = false,
  finder: SavedFinder = SavedFinder {},
}

data SavedFinder { field: Field = 6.0, limit: Limit = 8.0 }

// The mirroring and the turn are the eyepiece's.
data SavedOrientation { mount: Mount = :alt_azimuth, is_mirrored: Bool = false, turn: Turn = 180 }

pub fn SavedSettings.new(settings: Settings) -> SavedSettings {
  (scope, orientations) = (settings.scope, settings.orientations)
  SavedSettings {
    place: settings.place,
    horizon: settings.horizon,
    scope: SavedScope {
      field: scope.eyepiece.field,
      limit: scope.eyepiece.limit,
      naked_eye: scope.naked_eye,
      has_finder: scope.has_finder,
      finder: SavedFinder { field: scope.finder.field, limit: scope.finder.limit },
    },
    orientation: SavedOrientation {
      mount: orientations.mount,
      is_mirrored: orientations.eyepiece.is_mirrored,
      turn: orientations.eyepiece.turn,
    },
    is_finder_mirrored: orientations.finder.is_mirrored,
    finder_turn: orientations.finder.turn,
    stay: settings.stay,
  }
}

pub fn SavedSettings.opened(self) -> Settings {
  Settings {
    place: @place,
    horizon: @horizon,
    scope: Scope {
      eyepiece: Optics { field: @scope.field, limit: @scope.limit },
      finder: Optics { field: @scope.finder.field, limit: @scope.finder.limit },
      has_finder: @scope.has_finder,
      naked_eye: @scope.naked_eye,
    },
    orientations: Orientations {
      mount: @orientation.mount,
      eyepiece: Orientation { is_mirrored: @orientation.is_mirrored, turn: @orientation.turn },
      finder: Orientation { is_mirrored: @is_finder_mirrored, turn: @finder_turn },
    },
    stay: @stay,
  }
}

// So a new setting can't be forgotten here.
pub proof fn no_setting_is_lost_either_way(settings: Settings, saved: SavedSettings) {
  claim identical(SavedSettings(settings).opened(), settings)
  claim identical(SavedSettings(saved.opened()), saved)
}
