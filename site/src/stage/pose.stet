// What a twin is doing at an instant. It depends on nothing but the time, so the room looks the
// same whether that instant was reached by playing or by scrubbing.
import math { pi }
import ../rules/score { Part }
import ../rules/time { Micros, second }

const mouth_open_for = second / 4

pub type Presence = waiting | walking | finished

// `progress` is the fraction of the walk that's done. See Figure for `stride` and `song`.
pub data Pose { presence: Presence, progress: F64, stride: F64 = 0.0, song: F64 = 0.0 }

pub fn at(part: Part, time: Micros) -> Pose {
  if time >= part.exit() { return Pose { presence: :finished, progress: 1.0 } }
  current = part.steps_begun(time).last() else return Pose { presence: :waiting, progress: 0.0 }
  steps_taken = F64(current.index) + F64(time - current.start) / F64(current.length)
  last_note = part.note_sounding(time)
  Pose {
    presence: :walking,
    progress: steps_taken / F64(part.steps.size),
    stride: (steps_taken * pi).sin(),
    song: last_note.map(note => afterglow(time - note.onset, mouth_open_for)) else 0.0,
  }
}

// This is 0 before an event, 1 as it happens, and then falls back to 0.
pub fn afterglow(since: Micros, lasting: Micros) -> F64 {
  if 0 <= since < lasting { 1.0 - F64(since) / F64(lasting) } else { 0.0 }
}
