import ../rules/examples { Example }
import ../rules/fixtures { Sketch, crossing, standing_at, swung, trio }
import ../rules/scale { Scale }
import ../rules/twin { Register }

expect delay(127) == [0x7F]
expect delay(128) == [0x81, 0]
expect delay(0x4000) == [0x81, 0x80, 0]

// `start` and `end` are in ticks.
data Note { pitch: Int, velocity: Int, start: Int, end: Int }
data Track { name: Text = "", channel: Int = -1, program: Int = -1, notes: List<Note> = [] }

fn read_tracks(file: [u8]) -> List<Track> {
  var tracks = List<Track>(), at = 14
  while at < file.size {
    expect file[at..].starts_with("MTrk")
    end = at + 8 + Int(file.be32(at + 4) else panic("a track has a length"))
    tracks.push(read_track(file[at + 8..end]))
    at = end
  }

  expect file.be16(10) == u16(tracks.size)
  tracks
}

// Plays a track as an instrument would. A key has to be let go before the next is pressed, and
// before the track ends.
fn read_track(bytes: [u8]) -> Track {
  expect bytes.ends_with([0xFF, 0x2F, 0])
  var found = Track {}, held: Note? = none
  for (time, message) in read_messages(bytes) {
    (kind, channel) = (message[0] / 16, Int(message[0] % 16))
    match kind {
      0xF => if message[1] == 3 { found.name = message[3..].utf8_lossy() }
      0xC => (found.channel, found.program) = (channel, Int(message[1]))
      0x9 => {
        expect held is none and channel == found.channel
        held = Note { pitch: message[1], velocity: message[2], start: time, end: time }
      }
      0x8 => {
        note = held.take() else panic("no key is down")
        expect (channel, Int(message[1])) == (found.channel, note.pitch)
        found.notes.push(Note { ..note, end: time })
      }
      else => panic("an unknown message")
    }
  }

  expect held is none
  found
}

// Each message's tick, and its bytes.
fn read_messages(bytes: [u8]) -> List<(Int, List<u8>)> {
  var messages = List<(Int, List<u8>)>(), at = 0, time = 0
  while at < bytes.size {
    var gap = 0
    loop {
      gap = gap * 128 + bytes[at] % 128
      at += 1
      if bytes[at - 1] < 128 { break }
    }

    time += gap
    size = match bytes[at] / 16 {
      0xF => 3 + Int(bytes[at + 2])
      0xC => 2
      else => 3
    }

    expect bytes[at + 1..at + size].all(byte => byte < 128)
    messages.push((time, bytes[at..at + size]))
    at += size
  }

  messages
}

test "the trio's file has each twin's notes at their times" {
  file = encode(trio())
  expect file.starts_with("MThd") and file[4..14] == [0, 0, 0, 6, 0, 1, 0, 3, 1, 244]
  expect read_tracks(file).map(it => it.notes.map(note => (note.start, note.pitch))) == [
    [(2100, 72), (2200, 74), (2400, 76), (2500, 79), (2700, 81)],
    [(1500, 60), (1750, 62), (2250, 64), (2500, 67), (3000, 69)],
    [(0, 48), (625, 50), (1875, 52), (2500, 55), (3750, 57)],
  ]
}

test "a note is held through rests, and the marked one is struck harder" {
  bob = read_tracks(encode(trio()))[1]
  expect bob.notes.map(note => note.end) == [1750, 2250, 2500, 3000, 3500]
  expect bob.notes.map(note => note.velocity) == [80, 80, 80, 116, 80]
}

test "each twin has its name, its instrument and a channel to itself" {
  var piece = trio()
  for _ in 0..2 { piece.add_twin(standing_at(0, 0)) }
  piece.set_instrument(3, :flute)
  piece.set_instrument(4, :reed)
  expect read_tracks(encode(piece)).map(it => "{it.name} {it.channel} {it.program}")
    == ["Ada 0 10", "Bob 1 12", "Eve 2 46", "Otto 3 73", "Pip 4 71"]
}

test "every track has every note, and the marked ones are on one tick" (
  sketch: Sketch,
  scale: Scale,
  register: Register,
) {
  var piece = sketch.piece()
  piece.scale = scale
  piece.set_register(1, register)
  score = Score(piece)
  written = piece.melody.steps.filter_map(note => note.map(degree => scale.pitch(degree)))
  tracks = read_tracks(encode(piece))
  expect tracks.size == piece.twins.size
  for i, twin in piece.twins {
    notes = tracks[i].notes
    expect notes.map(note => note.pitch - twin.register.semitones) == written
    expect notes[piece.melody.note_number(piece.melody.mark) - 1].start == score.meeting / 1000

    // Each note lasts until the next, and the last until the twin leaves.
    expect notes.map(note => note.end)
      == notes[1..].map(note => note.start) + [score.parts[i].exit() / 1000]
  }
}

// Steps 26 and 28 are rests, so steps 25 to 33 have notes 25 to 31.
test "the passage's notes, and the next, each have one tick in both tracks" {
  [ada, bob] = read_tracks(encode(crossing(8, 100, 0))) else panic("there are two twins")
  together =
    List.filled_by(45, i => i + 1).filter(n => ada.notes[n - 1].start == bob.notes[n - 1].start)
  expect together == [25, 26, 27, 28, 29, 30, 31]
  expect ada.notes[24..31].map(note => note.start - ada.notes[24].start)
    == [0, 454, 909, 1136, 1363, 1591, 1818]
}

test "with swing, each note is held until the next is heard, and the last until the end" {
  var piece = swung(Example.blank.piece(), 50)
  piece.pace = 120
  piece.redraw(0, standing_at(500, 500))
  for step in [0, 1, 2, 3, 15] { piece.melody.write(step, 5) }
  notes = read_tracks(encode(piece))[each(0, 1)].notes
  expect notes.map(note => note.start) == [0, 375, 500, 875, 2000, 3875]
  expect notes.map(note => note.end - note.start) == [375, 125, 375, 1125, 1875, 125]
}

// These are steps 1 to 4, and step 46, which has note 44. The times leave out the room's rounding.
test "each track swings in its own time" {
  (twin, times) = each((0, [0, 640, 850, 1460, 11_380]), (1, [3650, 3830, 3890, 4080, 14_280]))
  notes = read_tracks(encode(swung(crossing(0, 100, 0), 50)))[twin].notes
  for i, note in notes[..4] + [notes[43]] { expect (note.start - times[i]).abs() <= 20 }
}
