// One pass as a standard MIDI file, with a track for each twin. A file has only one tempo, so this
// keeps MIDI's default, and the tempo curves are in where the notes fall.
import ../rules/piece { Piece }
import ../rules/score { Score }
import ../rules/time { Micros }
import ../rules/tones { Tone }
import ../rules/twin { Instrument, Twin }

// The default beat is half a second, so a tick is a millisecond.
const ticks_per_beat: u16 = 500
const tick: Micros = 1000

const note_off: u8 = 0x80
const note_on: u8 = 0x90
const program_change: u8 = 0xC0
const meta: u8 = 0xFF
const track_name: u8 = 0x03
const end_of_track: u8 = 0x2F

table general_midi_program(instrument: Instrument) -> u8 {
  :marimba   => 12
  :music_box => 10
  :harp      => 46
  :flute     => 73
  :reed      => 71
}

pub fn encode(piece: Piece) -> List<u8> {
  var header = List<u8>()
  header.put_be16(1)  // This is the format whose tracks play together.
  header.put_be16(u16(piece.twins.size))
  header.put_be16(ticks_per_beat)

  score = Score(piece)
  var file = chunk("MThd", header)
  for i, twin in piece.twins {
    file += chunk(
      "MTrk",
      track(twin, u8(i), tones.of_twin(piece, score, i, tones.whole_pass(score))),
    )
  }

  file
}

fn chunk(kind: Str, contents: [u8]) -> List<u8> {
  var bytes = List<u8>()
  bytes.extend(kind)
  bytes.put_be32(u32(contents.size))
  bytes.extend(contents)
  bytes
}

fn track(twin: Twin, channel: u8, played: [Tone]) -> List<u8> {
  var bytes: List<u8> = [0, meta, track_name, u8(twin.name.label.size)]
  bytes.extend(twin.name.label)
  bytes.extend([0, program_change | channel, general_midi_program(twin.instrument)])

  // Rounding each time, and not each gap, keeps the marked notes on the same tick.
  var last_tick = 0
  for tone in played {
    (start, end) = (tone.start / tick, (tone.start + tone.length) / tick)
    velocity: u8 = if tone.is_marked { 116 } else { 80 }
    bytes += delay(start - last_tick)
    bytes.extend([note_on | channel, u8(tone.pitch), velocity])
    bytes += delay(end - start)
    bytes.extend([note_off | channel, u8(tone.pitch), 0])
    last_tick = end
  }

  bytes.extend([0, meta, end_of_track, 0])
  bytes
}

// Seven bits go in each byte, highest first, and all but the last byte have their top bit set.
fn delay(ticks: Int) -> List<u8> {
  var bytes: List<u8> = [u8(ticks % 128)], higher = ticks / 128
  while higher > 0 {
    bytes.insert(0, u8(128 + higher % 128))
    higher /= 128
  }

  bytes
}
