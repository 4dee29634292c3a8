// Which of the page's screens is showing.

pub table Screen | label: Str {
  tonight        | "Tonight"
  guide          | "Guide"
  targets        | "Targets"
  setup          | "Setup"
}

pub var shown = Screen.tonight

pub fn show(screen: Screen) { @shown = screen }

// The button that was pressed may have been far down the page, and may be about to go.
pub fn open_guide() {
  @shown = :guide
  Window.focus("directions")
  Window.scroll_into_view("top")
}
