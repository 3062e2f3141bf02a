// The page's keyboard shortcuts.
import widgets/shortcuts { Command }
import ./studio

pub type Action = undo | redo | cancel

pub const commands: List<Command<Action>> = [
  Command { id: Action.undo, label: "Undo", keys: "mod+z" },
  Command { id: Action.redo, label: "Redo", keys: "mod+shift+z" },
  Command { id: Action.cancel, label: "Cancel the stroke", keys: "escape" },
]

var listener = shortcuts.Listener()

pub fn press(event: KeyEvent) {
  chosen = @listener.press(event, commands) else return
  match chosen {
    :undo => studio.undo_step()
    :redo => studio.redo_step()
    :cancel => studio.cancel_gesture()
  }
}
