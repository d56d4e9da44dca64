// Swing makes the notes on the off-beats late. It moves no step, so it changes nobody's tempo.
import ./melody { steps_per_beat }
import ./room { longest_step }
import ./time { Micros }

pub const most_swing = 50

// A percentage of a step.
pub type Swing = Int where 0 <= it <= most_swing

// How far into this step its note comes, as a percentage. Steps count from 0.
pub fn percent_late(swing: Swing, step: Int) -> Swing {
  if step % steps_per_beat == 0 { 0 } else { swing }
}

// The same as a time, for a twin who takes this long over the step.
pub fn lateness(swing: Swing, step: Int, length: Micros) -> Micros {
  require 0 < length <= longest_step

  // The off-beats are the second step, the fourth and so on, and the other notes aren't moved.
  claim if step % 2 == 0 { result == 0 } else { 0 <= length * swing - 100 * result < 100 }

  // A note is never early, and is always left at least half of its step.
  claim 0 <= result <= length / 2

  length * percent_late(swing, step) / 100
}
