// The scales that turn a melody's degrees into pitches. They're all on C.
import json { Json }
import ./melody { Degree }

const middle_c = 60
const tonic_degree = 3
const pitch_names: List<Text> = ["C", "D♭", "D", "E♭", "E", "F", "F♯", "G", "A♭", "A", "B♭", "B"]

pub table Scale | label: Str {
  pentatonic    | "Pentatonic"
  major         | "Major"
  minor         | "Minor"
  lydian        | "Lydian"
  hirajoshi     | "Hirajoshi"
}

pub Scale is Json

table semitones(scale: Scale) -> List<Int> {
  :pentatonic => [0, 2, 4, 7, 9]
  :major      => [0, 2, 4, 5, 7, 9, 11]
  :minor      => [0, 2, 3, 5, 7, 8, 10]
  :lydian     => [0, 2, 4, 6, 7, 9, 11]
  :hirajoshi  => [0, 2, 3, 7, 8]
}

// The pitch as a MIDI key number, which counts in semitones.
pub fn Scale.pitch(self, degree: Degree) -> Int {
  octave = semitones(self)
  above_tonic = degree - tonic_degree
  middle_c + 12 * above_tonic.floor_div(octave.size) + octave[above_tonic.floor_mod(octave.size)]
}

pub fn Scale.is_tonic(self, degree: Degree) -> Bool { @pitch(degree) % 12 == 0 }

// A name such as "E♭4".
pub fn Scale.note_name(self, degree: Degree) -> Text {
  pitch = @pitch(degree)
  "{pitch_names[pitch % 12]}{pitch / 12 - 1}"
}
