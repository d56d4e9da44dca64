// Works backward from the marked note, through each twin's changing speed, to find its entrance.
// Times are counted from the first entrance.
import ./melody { Degree, Melody }
import ./piece { Piece }
import ./room { longest_step }
import ./swing { Swing, lateness }
import ./time { Micros }

const longest_part = melody.most_steps * longest_step

// One step of the melody, as one twin takes it. Its feet keep to `start` and `length`, and a note
// there is heard at `onset`, which is later if it's swung.
pub data Step { index: Int, note: Degree?, start: Micros, length: Micros, onset: Micros }

pub fn Step.end(self) -> Micros { @start + @length }

// One twin's pass through the melody.
pub type Part { pub readonly steps: List<Step> }
  claim @steps.size > 0
  claim every i, step in @steps { step.index == i }
  claim every step in @steps { 0 < step.length <= longest_step }
  // Nobody would have had to enter before the pass begins.
  claim every step in @steps { 0 <= step.start <= 2 * longest_part }
  // A note is heard in the first half of its own step.
  claim every step in @steps { step.start <= step.onset <= step.start + step.length / 2 }
  // Each step begins just as the one before it ends.
  claim every i in 1..@steps.size {
    @steps[i].start == @steps[i - 1].start + @steps[i - 1].length
  }
  claim every step in @steps {
    @steps[0].start <= step.start <= @steps[@steps.size - 1].start
  }

// `parting` is when the passage's last step ends, and is none if there's no passage.
pub data Score { parts: List<Part>, meeting: Micros, parting: Micros? }

pub fn Score.new(piece: Piece) -> Score {
  // Every piece has a score, whatever its walks.
  claim never panics
  claim terminates
  claim result.parts.size == piece.twins.size

  // The marked note begins at the same instant in all voices.
  claim every part in result.parts { part.steps[piece.melody.mark].onset == result.meeting }

  // So does every note of the passage, whatever the walks, and they part as its last one ends.
  spec mark = piece.melody.mark
  spec end = min(mark + piece.passage.length, piece.melody.steps.size)
  spec step_time = piece.passage.step_time(piece.pace)
  spec opening = result.meeting - lateness(piece.swing, mark, step_time)
  claim every part in result.parts {
    every i in mark..end {
      part.steps[i].start == opening + (i - mark) * step_time
        and part.steps[i].onset == part.steps[i].start + lateness(piece.swing, i, step_time)
    }
  }

  claim every part in result.parts {
    result.parting == if end == mark { none } else { some(part.steps[end - 1].end()) }
  }

  // With no passage, each twin is timed by its drawn walk alone.
  claim piece.passage.length > 0 or every i, part in result.parts {
    follows(
      part,
      piece.melody,
      piece.twins[i].walk.tempo_curve(piece.melody.steps.size, piece.pace),
    )
  }

  // Each twin has the whole melody, and no tempo curve is bent to make them meet.
  claim every i, part in result.parts { follows(part, piece.melody, piece.tempo_curve(i)) }

  // Each twin swings in its own time.
  claim every part in result.parts { swings(part, piece.swing) }

  // The pass doesn't begin with a wait.
  claim any part in result.parts { part.entrance() == 0 }

  curves = List.filled_by(piece.twins.size, i => piece.tempo_curve(i))
  approaches = curves.map(curve => time_to_play(piece.melody.mark, curve, piece.swing))
  meeting = approaches.max() else panic("a piece has twins")
  parts = List.filled_by(
    curves.size,
    i => Part(piece.melody, curves[i], piece.swing, meeting - approaches[i]),
  )
  if piece.passage.length == 0 { return Score { parts, meeting, parting: none } }
  Score { parts, meeting, parting: parts[0].steps[piece.passage.span(piece.melody).end - 1].end() }
}

// How long after its entrance a twin begins this step.
fn time_to_reach(step: Int, curve: [Micros]) -> Micros {
  proved require 0 <= step < curve.size <= melody.most_steps
  proved require every length in curve { 0 < length <= longest_step }
  claim result == curve[..step].sum() and 0 <= result <= step * longest_step

  var time = 0
  for i in 0..step { time += curve[i] }

  time
}

// How long after its entrance a twin plays this step's note.
fn time_to_play(step: Int, curve: [Micros], swing: Swing) -> Micros {
  proved require 0 <= step < curve.size <= melody.most_steps
  proved require every length in curve { 0 < length <= longest_step }

  time_to_reach(step, curve) + lateness(swing, step, curve[step])
}

spec fn follows(part: Part, melody: Melody, curve: [Micros]) -> Bool {
  part.steps.size == melody.steps.size and every i, step in part.steps {
    step.index == i and step.note == melody.steps[i] and step.length == curve[i]
  }
}

spec fn swings(part: Part, swing: Swing) -> Bool {
  every i, step in part.steps { step.onset == step.start + lateness(swing, i, step.length) }
}

fn Part.new(melody: Melody, curve: [Micros], swing: Swing, entrance: Micros) -> Part {
  proved require curve.size == melody.steps.size
  proved require every length in curve { 0 < length <= longest_step }
  proved require 0 <= entrance <= longest_part
  claim follows(result, melody, curve) and swings(result, swing)
  claim every i, step in result.steps { step.start == entrance + curve[..i].sum() }

  Part {
    steps: List.filled_by(curve.size, index => Step {
      index,
      note: melody.steps[index],
      start: entrance + time_to_reach(index, curve),
      length: curve[index],
      onset: entrance + time_to_play(index, curve, swing),
    }),
  }
}

pub fn Part.entrance(self) -> Micros { @steps[0].start }

pub fn Part.exit(self) -> Micros { @steps[@steps.size - 1].end() }

pub fn Part.steps_begun(self, time: Micros) -> [Step] {
  @steps[..@steps.partition_point(step => step.start <= time)]
}

// The step whose note is being held, if the twin has entered and hasn't yet finished.
pub fn Part.note_sounding(self, time: Micros) -> Step? {
  if time >= @exit() { return none }
  @steps_begun(time).last_where(step => step.note is not none and step.onset <= time)
}

// When the last twin finishes.
pub fn Score.length(self) -> Micros { @parts.map(part => part.exit()).max() else 0 }

// A beat runs from the note on one on-beat to the note on the next, or to the twin's exit.
spec fn beat_length(part: Part, beat: Int) -> Int {
  (part.steps.get(2 * beat + 2)?.onset else part.exit()) - part.steps[2 * beat].onset
}

// Swing changes nobody's tempo: each of a twin's beats takes just as long as it does without it.
pub proof fn swing_changes_no_beat(piece: Piece, unswung: Piece, index: Int, beat: Int) {
  require unswung.swing == 0 and unswung.twins == piece.twins
  require (unswung.melody, unswung.pace, unswung.passage)
    == (piece.melody, piece.pace, piece.passage)
  require 0 <= index < piece.twins.size and 0 <= beat < piece.melody.steps.size / 2

  spec swung = Score(piece).parts[index]
  spec even = Score(unswung).parts[index]
  claim beat_length(swung, beat) == beat_length(even, beat)
  claim every i, step in swung.steps { step.length == even.steps[i].length }

  // Either way, a beat is two steps of one tempo curve.
  spec curve = piece.tempo_curve(index)
  prove unswung.tempo_curve(index) == curve
  prove beat_length(swung, beat) == curve[2 * beat] + curve[2 * beat + 1]
  prove beat_length(even, beat) == curve[2 * beat] + curve[2 * beat + 1]
}

// With no swing, every note is heard as its step begins.
pub proof fn no_swing_is_even(piece: Piece) {
  require piece.swing == 0
  claim every part in Score(piece).parts {
    every step in part.steps { step.onset == step.start }
  }
}
