import ./melody { degree_count }

fn names(scale: Scale) -> Text {
  List.filled_by(degree_count, degree => scale.note_name(degree)).join(" ")
}

expect names(:major) == "G3 A3 B3 C4 D4 E4 F4 G4 A4 B4 C5 D5"
expect names(:minor) == "G3 A♭3 B♭3 C4 D4 E♭4 F4 G4 A♭4 B♭4 C5 D5"
expect names(:lydian) == "G3 A3 B3 C4 D4 E4 F♯4 G4 A4 B4 C5 D5"
expect names(:pentatonic) == "E3 G3 A3 C4 D4 E4 G4 A4 C5 D5 E5 G5"
expect names(:hirajoshi) == "E♭3 G3 A♭3 C4 D4 E♭4 G4 A♭4 C5 D5 E♭5 G5"
expect Scale.major.pitch(8) == 69
