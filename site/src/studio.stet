// The piece that's being worked on, which the browser keeps from one visit to the next.
import storage
import extra/undo
import widgets/toasts
import ./pointer
import ./rules/examples { Example }
import ./rules/piece { Piece, is_redrawn }
import ./rules/score { Score }
import ./rules/twin { Name }
import ./rules/walk { Walk }

pub type Surface = floor | melody

// A drag works on a draft, which the whole page shows, and which is kept only when the drag ends.
// One that's made with the keys has no pointer.
data Drag { surface: Surface, pointer: Int?, draft: Piece }

// Only `:unsent` outlasts a killed browser. Earlier versions of the page saved in `:local`.
live saved_earlier = storage.slot("piece", Example.eye_to_eye.piece())

live saved =
  storage.slot("piece", @saved_earlier.value, area: :unsent, on.outside_change: start_afresh())

var history = undo.History<Piece>.new()
var drag: Drag? = none
var chosen_name = Name.ada

pub live piece = @drag?.draft else @saved.value
pub live score = Score(@piece)
pub live can_undo = @history.can_undo()
pub live can_redo = @history.can_redo()
pub live is_drawing_walk = @drag?.surface == :floor and @piece != @saved.value
pub live is_drawing_by_keys = @drag is some(drag) and drag.pointer is none

// The index of the twin that's being edited. If that one leaves, the first takes its place.
pub live chosen = @piece.twins.find_where(twin => twin.name == @chosen_name) else 0
pub live chosen_twin = @piece.twins[@chosen]

task report_unreadable_save {
  run while @saved.is_unreadable or (@saved.found is none and @saved_earlier.is_unreadable)

  toasts.show("Your saved piece couldn't be read, so this is another.", kind: :error)
}

pub fn choose(name: Name) {
  claim never uses Storage.set

  cancel_drag()
  @chosen_name = name
}

pub fn keep(take changed: Piece) {
  cancel_drag()
  if changed == @saved.value { return }
  @history.record(@saved.value)
  @saved.set(changed)
}

pub fn change(make_change: fn(edit Piece)) {
  var changed = @saved.value
  make_change(edit changed)
  keep(changed)
}

// Gives the chosen twin a new walk.
pub fn set_walk(walk: Walk) {
  claim keep.calls.size == 1
  claim before keep(changed) { is_redrawn(old @saved.value, changed, old @chosen, walk) }

  change(changed => changed.redraw(@chosen, walk))
}

pub fn undo_change() {
  if @drag is not none { return cancel_drag() }
  var restored = copy @saved.value
  if @history.undo(edit restored) { @saved.set(restored) }
}

pub fn redo_change() {
  cancel_drag()
  var restored = copy @saved.value
  if @history.redo(edit restored) { @saved.set(restored) }
}

// Once another tab has changed the piece, undoing here would erase its work.
fn start_afresh() {
  cancel_drag()
  @history.clear()
}

// This is false for a right click, and for a second finger while the first is dragging.
pub fn may_drag(event: PointerEvent) -> Bool {
  event.button == 0 and (@drag?.pointer else event.id) == event.id
}

pub fn begin_drag(surface: Surface, pointer_id: Int?) {
  claim @drag?.draft == old @saved.value

  @drag = Drag { surface, pointer: pointer_id, draft: @saved.value }
}

pub fn is_dragging(surface: Surface, event: PointerEvent) -> Bool {
  @drag is some(drag) and drag.surface == surface and drag.pointer == event.id
}

pub fn change_draft(make_change: fn(edit Piece)) {
  if edit @drag is some(drag) { make_change(edit drag.draft) }
}

// Gives the chosen twin a new walk in the draft.
pub fn draft_walk(walk: Walk) {
  claim if old @drag is some(was) {
    @drag is some(now) and is_redrawn(was.draft, now.draft, old @chosen, walk)
  }

  index = @chosen
  change_draft(draft => draft.redraw(index, walk))
}

pub fn finish_drag() {
  claim before keep(changed) { old @drag?.draft == changed }

  if @drag is some(drag) { keep(drag.draft) }
}

pub fn cancel_drag_if_let_go(event: PointerEvent) {
  if @drag?.pointer == event.id and not pointer.is_down(event) { cancel_drag() }
}

pub fn cancel_drag() { @drag = none }
