// The keyboard's shortcuts.
import widgets/shortcuts { Command }
import ./desk
import ./house
import ./pencil
import ./playback

pub type Action = forward | back | undo | redo | erase | let_go

pub const commands: List<Command<Action>> = [
  Command { id: :forward, label: "Next step", keys: "n" },
  Command { id: :back, label: "Back a step", keys: "b" },
  Command { id: :undo, label: "Undo a change", keys: "mod+z" },
  Command { id: :redo, label: "Redo a change", keys: "mod+shift+z" },
  Command { id: :erase, label: "Erase the selected member", keys: "delete" },
  Command { id: :let_go, label: "Stop drawing or dragging", keys: "escape" },
]

var listener = shortcuts.Listener()

pub fn press(event: KeyEvent) {
  chosen = @listener.press(event, commands) else return

  // A drag can't go on once the sketch has changed under it.
  pencil.cancel()
  match chosen {
    :forward => playback.step_by(1)
    :back => playback.step_by(-1)
    :undo => house.undo()
    :redo => house.redo()
    :erase => desk.erase_selected()
    :let_go => pencil.pick(none)
  }
}
