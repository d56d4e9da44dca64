// Turns a stretch of the score into the tones that begin in it.
import ./melody { Degree }
import ./piece { Piece }
import ./room
import ./score { Part, Score, Step }
import ./swing { lateness }
import ./time { Micros }
import ./twin { Instrument, Name, Twin }

pub data Tone {
  twin: Name,
  instrument: Instrument,
  pitch: Int,
  start: Micros = 0,
  length: Micros,
  is_marked: Bool = false,
  // This runs from -1 at the left wall to 1 at the right.
  side: F64 = 0.0,
}

// A stretch of time, which includes `from` but not `until`.
pub data Stretch { from: Micros, until: Micros }

pub fn whole_pass(score: Score) -> Stretch { Stretch { from: 0, until: score.length() } }

pub fn of_twin(piece: Piece, score: Score, index: Int, stretch: Stretch) -> List<Tone> {
  require 0 <= index < piece.twins.size and score.parts.size == piece.twins.size
  claim never panics

  // There's a tone for each note that begins in the stretch, and for nothing else.
  spec due = notes_between(score.parts[index].steps, stretch.from, stretch.until)
  claim result.size == due.size
  claim every i, tone in result { sounds(tone, due[i], piece, piece.twins[index]) }

  part = score.parts[index]
  notes_between(part.steps, stretch.from, stretch.until).map(step => sung(piece, index, part, step))
}

spec fn sounds(tone: Tone, step: Step, piece: Piece, twin: Twin) -> Bool {
  step.note is some(degree)
    and tone.pitch == piece.scale.pitch(degree) + twin.register.semitones
    and (tone.twin, tone.instrument) == (twin.name, twin.instrument)
    and tone.start == step.onset
    and tone.start + tone.length >= step.end()
    and tone.is_marked == (step.index == piece.melody.mark)
}

fn sung(piece: Piece, index: Int, part: Part, step: Step) -> Tone {
  twin = piece.twins[index]
  degree = step.note else panic("the rests were left out")
  spot = piece.course(twin).footprint(step.index)
  Tone {
    twin: twin.name,
    instrument: twin.instrument,
    pitch: twin.pitch(piece.scale, degree),
    start: step.onset,
    length: held_until(part, step) - step.onset,
    is_marked: step.index == piece.melody.mark,
    side: 2.0 * F64(spot.x) / F64(room.floor_width) - 1.0,
  }
}

pub fn of_all_twins(piece: Piece, score: Score, stretch: Stretch) -> List<Tone> {
  require score.parts.size == piece.twins.size

  // Listening to one twin gives just that twin's tones, and nobody else plays.
  claim every index, twin in piece.twins {
    identical(result.filter(tone => tone.twin == twin.name), of_twin(piece, score, index, stretch))
  }

  claim every tone in result { piece.twins.any(twin => twin.name == tone.twin) }
  claim every tone in result { stretch.from <= tone.start < stretch.until }

  var tones = List<Tone>()
  for index in 0..piece.twins.size { tones.append(of_twin(piece, score, index, stretch)) }

  tones
}

// A note is held through the rests that follow it.
fn held_until(part: Part, step: Step) -> Micros {
  part.steps[step.index + 1..].first_where(later => later.note is not none)?.onset else part.exit()
}

fn notes_between(steps: [Step], from: Micros, until: Micros) -> List<Step> {
  steps.filter(step => step.note is not none and from <= step.onset < until)
}

// In a whole pass, a twin plays each note of the melody once, in order, and meets the others.
pub proof fn a_twin_plays_the_melody(piece: Piece, score: Score, index: Int) {
  require score == Score(piece) and 0 <= index < piece.twins.size

  spec twin = piece.twins[index]
  spec played = of_twin(piece, score, index, whole_pass(score))
  claim played.map(tone => tone.pitch - twin.register.semitones)
    == piece.melody.steps.filter_map(note => note).map(degree => piece.scale.pitch(degree))
  claim every i in 1..played.size { played[i - 1].start < played[i].start }
  claim every tone in played {
    tone.twin == twin.name and tone.instrument == twin.instrument
  }

  // The marked note begins at the meeting, and no other does.
  claim played[piece.melody.note_number(piece.melody.mark) - 1].start == score.meeting
  claim every tone in played { tone.is_marked == (tone.start == score.meeting) }

  spec steps = score.parts[index].steps
  a_pass_has_every_note(piece, index)
  without_rests(steps, piece.melody.steps)
  prove steps[piece.melody.mark].onset == score.meeting
  prove every i, step in steps { (step.onset == score.meeting) == (i == piece.melody.mark) }
}

// Each note of the passage begins at an instant that doesn't depend on which twin plays it.
pub proof fn the_passage_is_played_together(piece: Piece, score: Score, index: Int, step: Int) {
  require score == Score(piece) and 0 <= index < piece.twins.size
  require 0 <= step - piece.melody.mark < piece.passage.length
  require piece.melody.note_at(step) is not none

  spec played = of_twin(piece, score, index, whole_pass(score))
  spec step_time = piece.passage.step_time(piece.pace)
  claim played[piece.melody.note_number(step) - 1].start
    == score.meeting
      + (step - piece.melody.mark) * step_time
      + lateness(piece.swing, step, step_time)
      - lateness(piece.swing, piece.melody.mark, step_time)

  spec steps = score.parts[index].steps
  a_pass_has_every_note(piece, index)
  without_rests(steps, piece.melody.steps)
  prove played[piece.melody.note_number(step) - 1].start == steps[step].onset
}

// Leaving out a part's rests leaves the melody's notes, in order.
proof fn without_rests(steps: [Step], written: [Degree?]) {
  require steps.size == written.size and every i, step in steps { step.note == written[i] }
  require every i in 1..steps.size { steps[i - 1].onset < steps[i].onset }

  spec notes = steps.filter(step => step.note is not none)
  spec degrees = written.filter_map(note => note)
  claim notes.size == degrees.size and notes.size == written.count(note => note is not none)
  claim every i, step in notes { step.note == degrees[i] }
  claim every i in 1..notes.size { notes[i - 1].onset < notes[i].onset }
  claim every step in notes { step.onset <= steps[steps.size - 1].onset }
  claim every later, step in steps {
    every i in 0..later { steps[i].onset < step.onset }
  }

  claim every i, step in steps {
    step.note is none or notes.get(written[..i].count(note => note is not none)) == step
  }

  if steps.size > 0 {
    without_rests(steps[..steps.size - 1], written[..steps.size - 1])
  }
}

// Two stretches that follow on give the very tones that one long stretch would.
pub proof fn tones_join_up(piece: Piece, index: Int, first: Stretch, next: Stretch) {
  require 0 <= index < piece.twins.size
  require first.from <= first.until and first.until == next.from and next.from <= next.until

  spec score = Score(piece)
  claim identical(
    of_twin(piece, score, index, first) + of_twin(piece, score, index, next),
    of_twin(piece, score, index, Stretch { from: first.from, until: next.until }),
  )

  stretches_join_up(score.parts[index], first.from, next.from, next.until)
}

// No note falls outside the pass.
pub proof fn a_pass_has_every_note(piece: Piece, index: Int) {
  require 0 <= index < piece.twins.size

  spec steps = Score(piece).parts[index].steps
  spec whole = whole_pass(Score(piece))
  claim notes_between(steps, whole.from, whole.until) == steps.filter(step => step.note is not none)
}

// However a pass is cut into stretches, no note is lost, doubled or put out of order.
pub proof fn stretches_join_up(part: Part, from: Micros, cut: Micros, until: Micros) {
  require from <= cut <= until
  claim notes_between(part.steps, from, cut) + notes_between(part.steps, cut, until)
    == notes_between(part.steps, from, until)

  sorted_steps_join_up(part.steps, from, cut, until)
}

proof fn sorted_steps_join_up(steps: [Step], from: Micros, cut: Micros, until: Micros) {
  require from <= cut <= until
  require every i in 1..steps.size { steps[i - 1].onset <= steps[i].onset }
  claim notes_between(steps, from, cut) + notes_between(steps, cut, until)
    == notes_between(steps, from, until)
  claim if steps.size > 0 and steps[0].onset >= cut { notes_between(steps, from, cut).is_empty() }

  if steps.size > 0 { sorted_steps_join_up(steps[1..], from, cut, until) }
}
