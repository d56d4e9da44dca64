// Turns a stretch of the score into the tones that begin in it.
import ./piece { Piece }
import ./room { Micros }
import ./score { Part, Score, Step }
import ./twin { Instrument, Name }

pub data Tone {
  twin: Name,
  instrument: Instrument,
  pitch: Int,
  start: Micros = 0,
  length: Micros,
  is_marked: Bool = false,
  // This runs from -1 at the left wall to 1 at the right.
  side: F64 = 0.0,
}

// A stretch of time, which includes `from` but not `until`.
pub data Stretch { from: Micros, until: Micros }

pub fn whole_pass(score: Score) -> Stretch { Stretch { from: 0, until: score.length() } }

pub fn of_twin(piece: Piece, score: Score, index: Int, stretch: Stretch) -> List<Tone> {
  twin = piece.twins[index]
  part = score.parts[index]
  notes_between(part.steps, stretch.from, stretch.until).map(step => {
    degree = step.note else panic("the rests were left out")
    spot = twin.walk.footprint(step.index, part.steps.size)
    Tone {
      twin: twin.name,
      instrument: twin.instrument,
      pitch: piece.scale.pitch(degree) + twin.register.semitones,
      start: step.start,
      length: held_until(part, step) - step.start,
      is_marked: step.index == piece.melody.mark,
      side: 2.0 * F64(spot.x) / F64(room.floor_width) - 1.0,
    }
  })
}

pub fn of_all_twins(piece: Piece, score: Score, stretch: Stretch) -> List<Tone> {
  var tones = List<Tone>()
  for index in 0..piece.twins.size { tones.append(of_twin(piece, score, index, stretch)) }

  tones
}

// A note is held through the rests that follow it.
fn held_until(part: Part, step: Step) -> Micros {
  part.steps[step.index + 1..].first_where(later => later.note is not none)?.start else part.exit()
}

fn notes_between(steps: [Step], from: Micros, until: Micros) -> List<Step> {
  steps.filter(step => step.note is not none and from <= step.start < until)
}

// No note falls outside the pass.
pub proof fn a_pass_has_every_note(piece: Piece, index: Int) {
  require 0 <= index < piece.twins.size

  spec steps = Score(piece).parts[index].steps
  spec whole = whole_pass(Score(piece))
  claim notes_between(steps, whole.from, whole.until) == steps.filter(step => step.note is not none)
}

// However a pass is cut into stretches, no note is lost, doubled or put out of order.
pub proof fn stretches_join_up(part: Part, from: Micros, cut: Micros, until: Micros) {
  require from <= cut <= until
  claim notes_between(part.steps, from, cut) + notes_between(part.steps, cut, until)
    == notes_between(part.steps, from, until)

  sorted_steps_join_up(part.steps, from, cut, until)
}

proof fn sorted_steps_join_up(steps: [Step], from: Micros, cut: Micros, until: Micros) {
  require from <= cut <= until
  require every i in 1..steps.size { steps[i - 1].start <= steps[i].start }
  claim notes_between(steps, from, cut) + notes_between(steps, cut, until)
    == notes_between(steps, from, until)
  claim if steps.size > 0 and steps[0].start >= cut { notes_between(steps, from, cut).is_empty() }

  if steps.size > 0 { sorted_steps_join_up(steps[1..], from, cut, until) }
}
