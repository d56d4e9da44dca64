// The piece that's being worked on, which the browser keeps from one visit to the next.
import storage
import extra/undo
import widgets/toasts
import ./rules/examples { Example }
import ./rules/piece { Piece, is_redrawn }
import ./rules/score { Score }
import ./rules/twin { Name }
import ./rules/walk { Walk }

pub type Surface = floor | melody

// A walk or a run of notes is drawn in a draft of the piece. The whole page shows it, but it's kept
// only when it's finished. One that's drawn by the keys has no pointer.
data Draft { surface: Surface, pointer: Int?, piece: Piece }

// Only `:unsent` outlasts a killed browser. Earlier versions of the page saved in `:local`.
live saved_earlier = storage.slot("piece", Example.eye_to_eye.piece())

live saved =
  storage.slot("piece", @saved_earlier.value, area: :unsent, on.outside_change: start_afresh())

var history = undo.History<Piece>.new()
var draft: Draft? = none
var chosen_name = Name.ada

pub live piece = @draft?.piece else @saved.value
pub live score = Score(@piece)
pub live can_undo = @history.can_undo()
pub live can_redo = @history.can_redo()
pub live draft_surface = @draft?.surface
pub live draft_pointer = @draft?.pointer
pub live is_drawing_walk = @draft_surface == :floor and @piece != @saved.value
pub live is_drawing_by_keys = @draft is some(draft) and draft.pointer is none

// The index of the twin that's being edited. If that one leaves, the first takes its place.
pub live chosen = @piece.twins.find_where(twin => twin.name == @chosen_name) else 0
pub live chosen_twin = @piece.twins[@chosen]

task report_unreadable_save {
  run while @saved.is_unreadable or (@saved.found is none and @saved_earlier.is_unreadable)

  toasts.show("Your saved piece couldn't be read, so this is another.", kind: :error)
}

pub fn choose(name: Name) {
  claim never uses Storage.set

  cancel_draft()
  @chosen_name = name
}

pub fn keep(take changed: Piece) {
  cancel_draft()
  if changed == @saved.value { return }
  @history.record(@saved.value)
  @saved.set(changed)
}

pub fn change(make_change: fn(edit Piece)) {
  var changed = @saved.value
  make_change(edit changed)
  keep(changed)
}

// Gives the chosen twin a new walk.
pub fn set_walk(walk: Walk) {
  claim keep.calls.size == 1
  claim before keep(changed) { is_redrawn(old @saved.value, changed, old @chosen, walk) }

  change(changed => changed.redraw(@chosen, walk))
}

pub fn undo_change() {
  if @draft is not none { return cancel_draft() }
  var restored = copy @saved.value
  if @history.undo(edit restored) { @saved.set(restored) }
}

pub fn redo_change() {
  cancel_draft()
  var restored = copy @saved.value
  if @history.redo(edit restored) { @saved.set(restored) }
}

// Once another tab has changed the piece, undoing here would erase its work.
fn start_afresh() {
  cancel_draft()
  @history.clear()
}

pub fn begin_draft(surface: Surface, pointer_id: Int?) {
  claim @draft?.piece == old @saved.value

  @draft = Draft { surface, pointer: pointer_id, piece: @saved.value }
}

pub fn change_draft(make_change: fn(edit Piece)) {
  if edit @draft is some(draft) { make_change(edit draft.piece) }
}

// Gives the chosen twin a new walk in the draft.
pub fn draft_walk(walk: Walk) {
  claim if old @draft is some(was) {
    @draft is some(now) and is_redrawn(was.piece, now.piece, old @chosen, walk)
  }

  index = @chosen
  change_draft(drafted => drafted.redraw(index, walk))
}

pub fn finish_draft() {
  claim before keep(changed) { old @draft?.piece == changed }

  if @draft is some(draft) { keep(draft.piece) }
}

pub fn cancel_draft() { @draft = none }
