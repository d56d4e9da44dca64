// All that the composer decides. The entrances aren't here, since they follow from it.
import json { Json }
import ./course { Course }
import ./melody { Melody }
import ./passage { Passage }
import ./room { Pace }
import ./scale { Scale }
import ./swing { Swing }
import ./time { Micros }
import ./twin { Instrument, Name, Register, Twin }
import ./walk { Walk }

pub const fewest_twins = 2

pub type Piece {
  pub melody: Melody,
  pub scale: Scale,
  pub pace: Pace,
  pub readonly twins: List<Twin>,
  pub passage: Passage = Passage {},
  pub swing: Swing = 0,
}
  claim @twins.size >= fewest_twins
  // allow(slow-guard): There are six names, so a longer list fails by its seventh twin.
  claim every later in 0..@twins.size {
    every earlier in 0..later { @twins[earlier].name != @twins[later].name }
  }

pub Piece is Json

// Returns none if there are too few twins, or if two of them share a name.
pub fn Piece.from_parts(
  melody: Melody,
  scale: Scale,
  pace: Pace,
  twins: List<Twin>,
  passage: Passage = Passage {},
  swing: Swing = 0,
) -> Piece? {
  if twins.size < fewest_twins { return none }
  for i, later in twins {
    if twins[..i].any(earlier => earlier.name == later.name) { return none }
  }

  Piece { melody, scale, pace, twins, passage, swing }
}

// How long each step takes for the twin at this index.
pub fn Piece.tempo_curve(self, index: Int) -> List<Micros> {
  require 0 <= index < @twins.size

  @passage.tempo_curve(@twins[index].walk, @melody, @pace)
}

pub fn Piece.course(self, twin: Twin) -> Course {
  Course { walk: twin.walk, melody: @melody, passage: @passage, swing: @swing }
}

pub fn Piece.redraw(edit self, index: Int, walk: Walk) {
  require 0 <= index < @twins.size
  claim is_redrawn(old self, self, index, walk)

  @twins[index].walk = walk
}

// One twin has a new walk, and nothing else has changed, least of all another twin's tempo curve.
pub spec fn is_redrawn(was: Piece, now: Piece, index: Int, walk: Walk) -> Bool {
  (now.melody, now.scale, now.pace, now.passage) == (was.melody, was.scale, was.pace, was.passage)
    and now.swing == was.swing
    and now.twins.size == was.twins.size
    and every i, twin in was.twins {
      if i == index {
        now.twins[i] == Twin { ..twin, walk }
      } else {
        now.twins[i] == twin and now.tempo_curve(i) == was.tempo_curve(i)
      }
    }
}

pub fn Piece.set_instrument(edit self, index: Int, instrument: Instrument) {
  @twins[index].instrument = instrument
}

pub fn Piece.set_register(edit self, index: Int, register: Register) {
  @twins[index].register = register
}

// The name that the next twin would get, or none if the room is full.
pub fn Piece.free_name(self) -> Name? {
  Name.all.first_where(name => @twins.all(twin => twin.name != name))
}

pub fn Piece.add_twin(edit self, walk: Walk) {
  name = @free_name() else return
  @twins.push(Twin { name, walk })
}

pub fn Piece.can_remove_twin(self) -> Bool { @twins.size > fewest_twins }

pub fn Piece.remove_twin(edit self, index: Int) {
  if @can_remove_twin() { _ = @twins.remove(index) }
}
