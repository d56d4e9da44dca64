// Writing the melody, with a pointer or with the keys.
import widgets/toasts
import ../player
import ../pointer { Press }
import ../rules/melody { degree_count }
import ../rules/time { second }
import ../studio
import ./cell { Cell }

const audition_length = second / 4

// A press on a note erases it, unless it turns into a drag.
data Pen { cell: Cell, will_erase: Bool = false }

var pen = Pen { cell: Cell { step: 0, degree: 0 } }

var press = Press()

// The step that the keys work on, which is the last one that was touched.
pub live cursor = min(@pen.cell.step, studio.piece.melody.steps.size - 1)

pub fn land(event: PointerEvent) {
  if pointer.may_draft(event) { @press.land(event) }
}

// A mouse begins its stroke as it goes down.
pub fn hold() {
  if @press.hold() is some(landing) { begin_stroke(landing) }
}

pub fn move(event: PointerEvent) {
  @press.move(event)
  if pointer.is_drafting(:melody, event) and cell_under(event) != @pen.cell {
    write_to(cell_under(event))
  }
}

// A finger's tap is a stroke that begins and ends here.
pub fn lift(event: PointerEvent) {
  if @press.is_waiting_for(event) and @press.lift() is some(landing) { begin_stroke(landing) }
  if not pointer.is_drafting(:melody, event) { return }
  studio.finish_draft()
  if @pen.will_erase { erase() }
}

pub fn cancel(event: PointerEvent) {
  @press.cancel()
  if pointer.is_drafting(:melody, event) { studio.cancel_draft() }
}

fn begin_stroke(landing: PointerEvent) {
  if not pointer.may_draft(landing) { return }
  studio.begin_draft(:melody, landing.id)
  pressed = cell_under(landing)
  @pen = Pen {
    cell: pressed,
    will_erase: studio.piece.melody.note_at(pressed.step) == pressed.degree,
  }

  if not @pen.will_erase { write_to(pressed) }
}

fn cell_under(event: PointerEvent) -> Cell {
  Cell.at(event.x / event.width, event.y / event.height, studio.piece.melody.steps.size)
}

fn write_to(end: Cell) {
  for passed in @pen.cell.line_to(end) {
    studio.change_draft(piece => piece.melody.write(passed.step, passed.degree))
  }

  @pen = Pen { cell: end }
  player.audition(end.degree, audition_length)
}

pub fn press_key(event: KeyEvent) {
  if event.alt or event.ctrl or event.meta { return }
  match event.key {
    "ArrowLeft" => move_cursor(-1)
    "ArrowRight" => move_cursor(1)
    "ArrowUp" => raise(1)
    "ArrowDown" => raise(-1)
    "Backspace" | "Delete" => erase()
    "Enter" => mark(@cursor)
    else => return
  }

  event.prevent_default()
  show_cursor()
}

// A drag would go on from the cursor's new step, so it's given up, as it is by the other keys.
fn move_cursor(by: Int) {
  studio.cancel_draft()
  @pen.cell.step = (@cursor + by).clamp(0, studio.piece.melody.steps.size - 1)
}

// A long melody may be wider than its panel.
action show_cursor() {
  restart if running

  await next_draw()
  Window.scroll_into_view("cursor")
}

// On a rest, this writes a note level with the one before it.
fn raise(by: Int) {
  steps = studio.piece.melody.steps
  earlier = steps[..@cursor].filter_map(note => note).last() else (degree_count / 2)
  degree = steps[@cursor].map(note => (note + by).clamp(0, degree_count - 1)) else earlier
  studio.change(piece => piece.melody.write(@cursor, degree))
  player.audition(degree, audition_length)
}

fn erase() {
  if @cursor == studio.piece.melody.mark {
    toasts.show("The twins meet on that note. Move the star to another before you erase it.")
  }

  studio.change(piece => piece.melody.erase(@cursor))
}

pub fn mark(step: Int) { studio.change(piece => piece.melody.move_mark(step)) }
