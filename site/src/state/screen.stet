// Which of the page's screens is showing.

pub table Screen | label: Str {
  tonight        | "Tonight"
  guide          | "Guide"
  targets        | "Targets"
  setup          | "Setup"
}

pub var shown = Screen.tonight

pub fn show(screen: Screen) { @shown = screen }
