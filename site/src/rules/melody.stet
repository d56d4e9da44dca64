// The one melody that every twin plays, and the note on which they meet.
import json { Json }

pub const steps_per_beat = 2
pub const steps_per_bar = 8
pub const most_steps = 6 * steps_per_bar
pub const degree_count = 12

// A note's place in the scale, counted from the lowest that can be written.
pub type Degree = Int where 0 <= it < degree_count
pub type StepCount = Int where steps_per_bar <= it <= most_steps

// Each step is an eighth note long, and holds a note or a rest. `mark` is a step's index.
pub type Melody { pub readonly steps: List<Degree?>, pub readonly mark: Int }
  claim steps_per_bar <= @steps.size <= most_steps and @steps.size % steps_per_bar == 0
  // The twins always have a note to meet on.
  claim 0 <= @mark < @steps.size and @steps[@mark] is not none

pub Melody is Json

// Returns none unless the steps fill whole bars, and the marked one holds a note.
pub fn Melody.from_steps(steps: List<Degree?>, mark: Int) -> Melody? {
  if not (steps_per_bar <= steps.size <= most_steps) { return none }
  if steps.size % steps_per_bar != 0 { return none }
  if not (0 <= mark < steps.size) or steps[mark] is none { return none }
  Melody { steps, mark }
}

// Returns none for a rest, and for a step that's outside the melody.
pub fn Melody.note_at(self, step: Int) -> Degree? {
  if 0 <= step < @steps.size { @steps[step] } else { none }
}

pub fn Melody.bar_count(self) -> Int { @steps.size / steps_per_bar }

pub fn Melody.note_count(self) -> Int { @steps.count(step => step is not none) }

// Which note of the melody is on this step, counting from 1 and skipping the rests.
pub fn Melody.note_number(self, step: Int) -> Int {
  @steps[..step].count(earlier => earlier is not none) + 1
}

// The two are of one length, and only this step may differ.
spec fn differs_only_at(was: Melody, now: Melody, step: Int) -> Bool {
  now.steps.size == was.steps.size
    and every other, note in was.steps { other == step or now.steps[other] == note }
}

pub fn Melody.write(edit self, step: Int, degree: Degree) {
  require 0 <= step < @steps.size
  claim @steps[step] == degree and @mark == old @mark
  claim differs_only_at(old self, self, step)

  @steps[step] = degree
}

// The marked note can't be erased.
pub fn Melody.erase(edit self, step: Int) {
  require 0 <= step < @steps.size
  claim (@steps[step] is none) == (step != @mark) and @mark == old @mark
  claim differs_only_at(old self, self, step) and @steps[@mark] == old @steps[@mark]

  if step != @mark { @steps[step] = none }
}

// A rest can't be marked.
pub fn Melody.move_mark(edit self, step: Int) {
  claim @mark == if @note_at(step) is none { old @mark } else { step }
  claim @steps == old @steps

  if @note_at(step) is not none { @mark = step }
}

// Erases every note but the marked one.
pub fn Melody.clear(edit self) {
  claim @mark == old @mark and @steps.size == old @steps.size
  claim every step, note in @steps {
    note == if step == @mark { old @steps[@mark] } else { none }
  }

  @steps = List.filled_by(@steps.size, step => if step == @mark { @steps[step] } else { none })
}

pub fn Melody.can_add_bar(self) -> Bool { @steps.size < most_steps }

pub fn Melody.add_bar(edit self) {
  // A bar of rests goes on the end, if there's room, and the others are as they were.
  spec was = old @steps
  claim @steps.size == min(was.size + steps_per_bar, most_steps) and @mark == old @mark
  claim every step, note in @steps {
    note == if step < was.size { was[step] } else { none }
  }

  if @can_add_bar() { @steps.grow_by(steps_per_bar, none) }
}

// The last bar has to stay for as long as it holds the marked note.
pub fn Melody.can_remove_bar(self) -> Bool { @mark < @steps.size - steps_per_bar }

pub fn Melody.remove_bar(edit self) {
  // Just the last bar goes, or nothing if the mark is in it.
  spec last_bar = old @steps.size - steps_per_bar
  claim @steps == if @mark < last_bar { old @steps[..last_bar] } else { old @steps }
  claim @mark == old @mark

  if @can_remove_bar() { @steps.truncate(@steps.size - steps_per_bar) }
}

// Reads a melody such as "3.5.*7... a.5.3...". A digit in base 12 is a note, a dot is a rest, and
// the star comes just before the marked note. Spaces are ignored.
pub fn parse(notation: Str) -> Melody? {
  var steps = List<Degree?>(), mark = -1
  for symbol in notation.chars {
    match symbol {
      ' ' => {}
      '*' => mark = steps.size
      '.' => steps.push(none)
      else => steps.push(try Degree.of(try symbol.to_digit(degree_count)))
    }
  }

  Melody.from_steps(steps, mark)
}
