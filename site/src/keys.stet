// The keys that work anywhere on the page.
import browser
import widgets/shortcuts { Command }
import ./player
import ./studio

type Action = play_or_pause | undo | redo

const commands: List<Command<Action>> = [
  Command { id: :play_or_pause, label: "Play or pause", keys: "space" },
  Command { id: :undo, label: "Undo", keys: "mod+z" },
  Command { id: :redo, label: "Redo", keys: "mod+shift+z" },
]

var listener = shortcuts.Listener()

// A control keeps the focus after a click, though the keys never went to it. This holds from a
// click until the next Tab.
var is_focus_left_over = false

pub fn note_click() { @is_focus_left_over = true }

// A menu keeps its Tab from the page's handler. A question's Tab doesn't count, since the focus
// goes back to where it was.
task follow_tab {
  document.on_keydown(
    event => if event.key == "Tab" and not has("dialog") { @is_focus_left_over = false },
    capture: true,
  )
  await until false
}

fn has(selector: Str) -> Bool { not Window.find(selector, "id").is_empty() }

pub fn press(event: KeyEvent) {
  if event.key == "Escape" { studio.cancel_draft() }

  var key = event
  if event.key == " " {
    if @is_focus_left_over and not has(":is([role=menu], .toast):focus-within") {
      // The listener would leave Space to a `<select>`, which it takes for a text field.
      key.in_text_field = false
    } else if has("button:focus") {
      return
    }
  }

  match @listener.press(key, commands) else return {
    :play_or_pause => if not event.repeat { player.toggle() }
    :undo => studio.undo_change()
    :redo => studio.redo_change()
  }
}
