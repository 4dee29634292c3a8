// Opens the page in a browser that has already saved something. No other test has to know how the
// page stores things, unless it's about text that an earlier version saved.
import json { Json }
import test_tabs { BrowserTab, open_blank_tab }
import ./sky/earth { Place }

data StoredScope { field: F64?, limit: F64? }
data StoredHorizon { heights: [Int; 8] }
data StoredOrientation { mount: Text?, is_mirrored: Bool?, turn: Int? }

data StoredSettings {
  place: Place?,
  horizon: StoredHorizon?,
  scope: StoredScope,
  orientation: StoredOrientation,
  stay: Int?,
}

pub StoredSettings is Json

// The text of her saved settings. Whatever isn't given is left out, and so is as it is at first.
pub fn settings_with(
  place: Place? = none,
  heights: [Int; 8]? = none,
  field: F64? = none,
  limit: F64? = none,
  mount: Text? = none,
  is_mirrored: Bool? = none,
  turn: Int? = none,
  stay: Int? = none,
) -> Text {
  json.encode(StoredSettings {
    place,
    horizon: heights.map(it => StoredHorizon { heights: it }),
    scope: StoredScope { field, limit },
    orientation: StoredOrientation { mount, is_mirrored, turn },
    stay,
  })
}

// A page that's already open takes each of these for another tab's change.
pub fn store_settings(tab: BrowserTab, settings: Str) { tab.store(:local, "settings", settings) }

pub fn store_catalog(tab: BrowserTab, text: Str, is_in_use: Bool = true) {
  tab.store(:local, "catalog", json.fill(`{"text":?,"is_in_use":?}`, text, is_in_use))
}

pub fn store_list(
  tab: BrowserTab,
  wanted: List<Text>,
  found: List<Text> = [],
  is_made_up: Bool = false,
) {
  key = if is_made_up { "made-up logbook" } else { "logbook" }
  tab.store(:local, key, json.fill(`{"wanted":?,"found":?}`, wanted, found))
}

// With no catalog the sky is made up, and with no list the page suggests one.
pub fn open_page(
  settings: Str = settings_with(),
  catalog: Text? = none,
  wanted: List<Text>? = none,
  found: List<Text> = [],
) -> BrowserTab {
  tab = open_blank_tab()
  store_settings(tab, settings)
  if catalog is some(text) { store_catalog(tab, text) }
  if wanted is some(names) { store_list(tab, names, found, is_made_up: catalog is none) }
  tab.visit("/")
  tab
}

// A test's clock starts at 09:00 UTC, which is midnight at this place.
pub fn where_it_is_midnight(latitude: F64) -> Place { Place { latitude, longitude: -135.0 } }

pub fn open_at_night() -> BrowserTab { open_page(settings_with(place: where_it_is_midnight(40.0))) }
