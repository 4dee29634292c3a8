// The keyboard's shortcuts, which are easier to find by touch than a button is.
import widgets/dialog
import widgets/shortcuts { Command }
import /site/src/state/comfort
import /site/src/state/session
import /site/src/state/settings
import ./alignment { turn_step }

type Action = confirm | back | lost | cloud | mirror | left | right | aloud | dim | help

const while_hopping: List<Command<Action>> = [
  Command { id: :confirm, label: "I see it", keys: "n" },
  Command { id: :back, label: "Previous step", keys: "b" },
  Command { id: :lost, label: "I'm lost", keys: "l" },
  Command { id: :cloud, label: "Clouds", keys: "c" },
  Command { id: :mirror, label: "Mirror the drawings", keys: "m" },
  Command { id: :left, label: "Turn them left", keys: "[" },
  Command { id: :right, label: "Turn them right", keys: "]" },
]

const anywhere: List<Command<Action>> = [
  Command { id: :aloud, label: "Read the directions aloud", keys: "r" },
  Command { id: :dim, label: "Dim the page", keys: "d" },
  Command { id: :help, label: "Show these keys", keys: "?" },
]

const every_command = while_hopping + anywhere

var listener = shortcuts.Listener()
var shows_help = false

pub fn show_help() { @shows_help = true }

pub fn press(key: KeyEvent) {
  commands = if session.is_guiding { every_command } else { anywhere }
  action_pressed = @listener.press(key, commands) else return

  // A key that's held down would run through the whole chain.
  if key.repeat and action_pressed is not (:left | :right) { return }
  instrument = session.outing.hunt?.instrument() else :eyepiece
  match action_pressed {
    :confirm => session.confirm()
    :back => session.go_to_previous_step()
    :lost => session.get_lost()
    :cloud => session.meet_cloud()
    :mirror => settings.flip(instrument)
    :left => settings.turn(instrument, -turn_step)
    :right => settings.turn(instrument, turn_step)
    :aloud => comfort.toggle_voice()
    :dim => comfort.dim()
    :help => show_help()
  }
}

pub view Help() {
  if @shows_help {
    <dialog.Dialog aria-label="Keys" on.close={@shows_help = false}>
      <h2>"Keys"</h2>
      <shortcuts.Sheet commands={every_command}/>
      <footer><button on.click={@shows_help = false}>"Close"</button></footer>
    </dialog.Dialog>
  }
}
