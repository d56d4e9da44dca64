// The piece that's being worked on, which the browser keeps from one visit to the next.
import storage
import ./rules/examples { Example }
import ./rules/piece { Piece }
import ./rules/score { Score }
import ./rules/twin { Name }

live saved = storage.slot("piece", Example.eye_to_eye.piece())
var chosen_name = Name.ada

pub live piece = @saved.value
pub live score = Score(@piece)

// The index of the twin that's being edited. If that one leaves, the first takes its place.
pub live chosen = @piece.twins.find_where(twin => twin.name == @chosen_name) else 0
pub live chosen_twin = @piece.twins[@chosen]

pub fn choose(name: Name) { @chosen_name = name }

pub fn change(make_change: fn(edit Piece)) {
  var changed = copy @saved.value
  make_change(edit changed)
  @saved.set(changed)
}
