// What each instrument is made of.
import ../rules/twin { Instrument }

// A sine wave at `ratio` times the note's frequency, which loses about two thirds of its level
// every `fade` seconds.
pub data Partial { ratio: F64, level: F64, fade: F64 }

// `attack` is the seconds that a note takes to speak, and `release` is its fade once it's let go.
pub data Timbre { attack: F64, release: F64, partials: List<Partial> }

// Every attack is short, even the flute's, or the meeting would sound ragged.
pub table of(instrument: Instrument) -> Timbre {
  :marimba   => mix(0.003, 0.2, [(1.0, 1.0, 0.3), (4.0, 0.32, 0.07), (9.2, 0.1, 0.02)])
  :music_box => mix(0.002, 0.35, [(1.0, 0.55, 0.6), (2.0, 0.12, 0.3), (5.4, 0.1, 0.07)])
  :harp      => mix(0.004, 0.25, [(1.0, 0.7, 0.8), (2.0, 0.38, 0.45), (3.0, 0.2, 0.25), (4.0, 0.1, 0.12)])
  :flute     => mix(0.02, 0.04, [(1.0, 0.5, 1.6), (2.0, 0.13, 1.2), (3.0, 0.06, 0.2)])
  :reed      => mix(0.015, 0.03, [(1.0, 0.4, 1.6), (3.0, 0.2, 1.2), (5.0, 0.09, 0.8), (7.0, 0.04, 0.4)])
}

fn mix(attack: F64, release: F64, partials: [(F64, F64, F64)]) -> Timbre {
  Timbre {
    attack,
    release,
    partials: partials.map(((ratio, level, fade)) => Partial { ratio, level, fade }),
  }
}

// The frequency in hertz of a MIDI key number.
pub fn frequency(pitch: Int) -> F64 { 440.0 * (F64(pitch - 69) / 12.0).exp2() }

expect frequency(57) == 220.0
expect frequency(60).is_near(261.63, 0.01)
