import ../rules/fixtures { Sketch, trio }

expect delay(127) == [0x7F]
expect delay(128) == [0x81, 0]
expect delay(0x4000) == [0x81, 0x80, 0]

// For each track, the tick and the key of each note.
fn read_notes(file: [u8]) -> List<List<(Int, u8)>> {
  var tracks = List<List<(Int, u8)>>(), at = 14
  while at < file.size {
    expect file[at..].starts_with("MTrk")
    end = at + 8 + Int(file.be32(at + 4) else panic("a track has a length"))
    tracks.push(read_track(file[at + 8..end]))
    at = end
  }

  tracks
}

fn read_track(bytes: [u8]) -> List<(Int, u8)> {
  var notes = List<(Int, u8)>(), at = 0, time = 0
  while at < bytes.size {
    var gap = 0
    loop {
      gap = gap * 128 + bytes[at] % 128
      at += 1
      if bytes[at - 1] < 128 { break }
    }

    time += gap
    if bytes[at] / 16 == 9 { notes.push((time, bytes[at + 1])) }
    at += match bytes[at] / 16 {
      0xF => 3 + Int(bytes[at + 2])
      0xC => 2
      else => 3
    }
  }

  notes
}

test "the trio's file has each twin's notes at their times" {
  file = encode(trio())
  expect file.starts_with("MThd") and file[4..14] == [0, 0, 0, 6, 0, 1, 0, 3, 1, 244]
  expect read_notes(file) == [
    [(2100, 72), (2200, 74), (2400, 76), (2500, 79), (2700, 81)],
    [(1500, 60), (1750, 62), (2250, 64), (2500, 67), (3000, 69)],
    [(0, 48), (625, 50), (1875, 52), (2500, 55), (3750, 57)],
  ]
}

test "every track has every note, and the marked ones are on one tick" (sketch: Sketch) {
  piece = sketch.piece()
  for notes in read_notes(encode(piece)) {
    expect notes.size == piece.melody.note_count()
    expect notes[piece.melody.note_number(piece.melody.mark) - 1].0 == Score(piece).meeting / 1000
  }
}
