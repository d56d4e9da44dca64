// Swing makes the notes on the off-beats late. It moves no step, so it changes nobody's tempo.
import ./melody { steps_per_beat }
import ./room { Micros, longest_step }

pub const most_swing = 50

// A percentage of a step.
pub type Swing = Int where 0 <= it <= most_swing

// How far into this step its note comes, as a percentage. Steps count from 0.
pub fn percent_late(swing: Swing, step: Int) -> Swing {
  if step % steps_per_beat == 0 { 0 } else { swing }
}

// The same as a time, for a twin who takes this long over the step.
pub fn lateness(swing: Swing, step: Int, length: Micros) -> Micros {
  require 0 < length <= longest_step

  length * percent_late(swing, step) / 100
}
