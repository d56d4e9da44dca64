// The keys that work anywhere on the page.
import widgets/shortcuts { Command }
import ./player
import ./studio

type Action = play_or_pause | undo | redo

const commands: List<Command<Action>> = [
  Command { id: :play_or_pause, label: "Play or pause", keys: "space" },
  Command { id: :undo, label: "Undo", keys: "mod+z" },
  Command { id: :redo, label: "Redo", keys: "mod+shift+z" },
]

var listener = shortcuts.Listener()

pub fn press(event: KeyEvent) {
  if event.key == "Escape" { studio.cancel_drag() }

  // Space still has to press a button that has the focus.
  if event.key == " " and not Window.find("button:focus", "id").is_empty() { return }

  match @listener.press(event, commands) else return {
    :play_or_pause => if not event.repeat { player.toggle() }
    :undo => studio.undo_change()
    :redo => studio.redo_change()
  }
}
