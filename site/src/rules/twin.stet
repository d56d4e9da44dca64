// One voice of the piece: who it is, where it walks and how it sounds.
import json { Json }
import ./melody { Degree }
import ./scale { Scale }
import ./walk { Walk }

// Each name reads the same in a mirror.
pub table Name | label: Str {
  ada          | "Ada"
  bob          | "Bob"
  eve          | "Eve"
  otto         | "Otto"
  pip          | "Pip"
  viv          | "Viv"
}

pub table Instrument | label: Str {
  marimba            | "Marimba"
  music_box          | "Music box"
  harp               | "Harp"
  flute              | "Flute"
  reed               | "Reed"
}

pub table Register | label: Str | semitones: Int {
  low              | "Low"      | -12
  middle           | "Middle"   | 0
  high             | "High"     | 12
}

pub data Twin {
  key name: Name,
  walk: Walk,
  instrument: Instrument = :marimba,
  register: Register = :middle,
}

pub Twin is Json

// The MIDI key at which the twin plays this degree of the scale.
pub fn Twin.pitch(self, scale: Scale, degree: Degree) -> Int {
  scale.pitch(degree) + @register.semitones
}
