// The page's keyboard shortcuts.
import widgets/shortcuts { Command }
import ./history
import ./transport

pub type Action = play | rewind | repeat | undo | redo | cancel

pub const commands: List<Command<Action>> = [
  Command { id: Action.play, label: "Play or pause", keys: "space" },
  Command { id: Action.rewind, label: "Back to the start", keys: "r" },
  Command { id: Action.repeat, label: "Loop", keys: "l" },
  Command { id: Action.undo, label: "Undo", keys: "mod+z" },
  Command { id: Action.redo, label: "Redo", keys: "mod+shift+z" },
  Command { id: Action.cancel, label: "Cancel the stroke", keys: "escape" },
]

var listener = shortcuts.Listener()

pub fn press(event: KeyEvent) {
  // Space belongs to a button that has the focus.
  if event.key == " " and not Window.find("button:focus", "id").is_empty() { return }

  chosen = @listener.press(event, commands) else return

  // A key that's held may go on undoing, but mustn't switch something on and off.
  if event.repeat and chosen is (:play | :repeat) { return }
  match chosen {
    :play => transport.play_or_pause()
    :rewind => transport.seek(0)
    :repeat => transport.toggle_looping()
    :undo => history.undo_step()
    :redo => history.redo_step()
    :cancel => history.cancel_gesture()
  }
}
