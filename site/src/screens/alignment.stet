// Buttons for making the drawings match what she really sees through one instrument.
import icons { Icon }
import /site/src/eyepiece/lens { Orientation }
import /site/src/hopping/conditions { Instrument }
import /site/src/state/settings

pub const turn_step = 15

pub view Alignment(instrument: Instrument) {
  orientation = settings.orientations.of(instrument)

  <div class="alignment row" role="group" aria-label="Match your {instrument.name}">
    <button
      class="ghost small"
      aria-pressed={orientation.is_mirrored}
      on.click={settings.flip(instrument)}
    >
      <Icon name={icons.flip_horizontal_2}/>"Mirror"
    </button>
    <button class="ghost small" on.click={settings.turn(instrument, -turn_step)}>
      <Icon name={icons.rotate_ccw}/>"Turn left"
    </button>
    <button class="ghost small" on.click={settings.turn(instrument, turn_step)}>
      <Icon name={icons.rotate_cw}/>"Turn right"
    </button>
    <output>
      if settings.scope.has_finder { "{instrument.label}: " }
      {describe(orientation)}
    </output>
  </div>
}

fn describe(orientation: Orientation) -> Text {
  mirroring = if orientation.is_mirrored { "Mirrored" } else { "Not mirrored" }
  match orientation.turn {
    0 => "{mirroring}, upright"
    180 => "{mirroring}, upside down"
    1..=179 => "{mirroring}, turned {orientation.turn}° right"
    else => "{mirroring}, turned {360 - orientation.turn}° left"
  }
}
