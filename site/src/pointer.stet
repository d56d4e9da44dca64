// When a press of the mouse or a finger counts.
//
// Only the main button counts. A mouse can't scroll, so its press counts at once. A finger may have
// come to scroll, so its press waits until it's lifted, which is a tap, or shows which way it's
// going. A scroll never counts. Beyond that, the controls are meant to differ like this:
//
//              a tap                         a finger that goes sideways
//     grid     writes where it landed        scrolls the grid, so only a mouse sweeps
//     tangle   seeks to where it's lifted    drags the playhead
//     slider   moves the thumb as it lands   drags the thumb
//     room     chooses a twin as it lands    draws, as it does whichever way it goes
//
// The grid goes by the landing, since a slip of a few pixels would be another note. The playhead
// goes with the finger, as it does in a drag. The browser moves a slider's thumb by itself, so a
// slider only asks whether to put it back. Nothing in the room scrolls, so it has no `Press`.
import browser
import ./studio { Surface }

// A finger that moves no more than this many pixels is tapping, as a browser sees it.
const tap_slack = 15.0

// In the room, a press that moves fewer pixels than this is a click, and mustn't wipe out a walk.
const click_slack = 6.0

type State = released | waiting(landing: PointerEvent) | dragging | scrolling

// The latest press on a control that a finger can scroll from.
pub type Press { state: State }

pub fn Press.new() -> Press { Press { state: :released } }

// This is for `pointerdown`.
pub fn Press.land(edit self, event: PointerEvent) {
  @state = if is_main_button(event) { :waiting(event) } else { :released }
}

// This is for `mousedown`, which comes straight away from a pointer that can't scroll. It gives
// where the press landed, if it now counts. A tap's `mousedown` comes after `lift`, and gives none.
pub fn Press.hold(edit self) -> PointerEvent? {
  :waiting(landing) = @state else return none
  @state = :dragging
  landing
}

// This is for `pointermove`. A browser that scrolls usually cancels the pointer, but not if the
// page was too busy to hear the swipe until it was over. So the page judges the way as the browser
// does.
pub fn Press.move(edit self, event: PointerEvent) {
  :waiting(landing) = @state else return
  (across, down) = travel(landing, event)
  if event.id != landing.id or across.hypot(down) <= tap_slack { return }
  @state = if across.abs() > down.abs() { :dragging } else { :scrolling }
}

// This is `move` for a control that acts on each move of a drag. It gives whether this is one.
pub fn Press.drag(edit self, event: PointerEvent) -> Bool {
  if not is_down(event) { @state = :released }
  @move(event)
  @state is :dragging
}

// This is for `pointerup`. It gives where the press landed, if it was a tap.
pub fn Press.lift(edit self) -> PointerEvent? {
  :waiting(landing) = replace(edit @state, :released) else return none
  landing
}

// This is for `pointercancel`, by which the browser takes the press over.
pub fn Press.cancel(edit self) { @state = :scrolling }

pub fn Press.is_scrolling(self) -> Bool { @state is :scrolling }

pub fn Press.is_waiting_for(self, event: PointerEvent) -> Bool {
  @state is :waiting(landing) and landing.id == event.id
}

pub fn is_still_a_click(landing: PointerEvent, event: PointerEvent) -> Bool {
  (across, down) = travel(landing, event)
  across.hypot(down) < click_slack
}

// The room and the grid draw in a draft, which no other finger may take over or finish. The tangle
// changes nothing that's saved, so it doesn't take that care.
pub fn may_draft(event: PointerEvent) -> Bool {
  is_main_button(event) and (studio.draft_pointer else event.id) == event.id
}

pub fn is_drafting(surface: Surface, event: PointerEvent) -> Bool {
  studio.draft_surface == surface and studio.draft_pointer == event.id
}

pub fn cancel_draft_if_let_go(event: PointerEvent) {
  if studio.draft_pointer == event.id and not is_down(event) { studio.cancel_draft() }
}

fn is_main_button(event: PointerEvent) -> Bool { event.button == 0 }

// A mouse's release can be lost, as to a context menu, so a drag has to ask this as it goes.
fn is_down(event: PointerEvent) -> Bool {
  if event.touch or event.pressure > 0.0 { return true }

  // Not every browser gives a mouse a pressure.
  browser.event_of(event.handle)?.as<MouseEvent>()?.buttons != 0
}

// This is in the screen's pixels, so it doesn't change if the page moves under the pointer.
fn travel(from: PointerEvent, to: PointerEvent) -> (F64, F64) {
  (to.client_x - from.client_x, to.client_y - from.client_y)
}
