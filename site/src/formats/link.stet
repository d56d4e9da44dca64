// A piece as a code that fits in a link, where its JSON would be several times too long. The code
// is these 16-bit numbers, in base64:
//
//     version, scale, pace, mark, how many steps, how many twins
//     for each step: its degree, or `rest`
//     for each twin: name, instrument, register, and then x and y for each spot
//     the passage's length, tempo and ease, which version 1 doesn't have
//     the swing, which versions 1 and 2 don't have
import codec
import ../rules/melody { Degree, Melody }
import ../rules/passage { Ease, Length, Passage, Tempo }
import ../rules/piece { Piece }
import ../rules/room { Coordinate, Pace, Spot }
import ../rules/scale { Scale }
import ../rules/swing { Swing }
import ../rules/twin { Instrument, Name, Register, Twin }
import ../rules/walk { Walk, leg_count }

const version = 3
const rest = 255
const header_size = 6
const twin_size = 3 + 2 * (leg_count + 1)

pub fn encode(piece: Piece) -> Text {
  steps = piece.melody.steps
  var numbers: List<Int> = [
    version,
    Int(piece.scale),
    piece.pace,
    piece.melody.mark,
    steps.size,
    piece.twins.size,
  ]
  for note in steps {
    numbers.push(if note is some(degree) { degree } else { rest })
  }

  for twin in piece.twins {
    numbers.extend([Int(twin.name), Int(twin.instrument), Int(twin.register)])
    for spot in twin.walk.spots { numbers.extend([spot.x, spot.y]) }
  }

  numbers.extend([piece.passage.length, piece.passage.tempo, piece.passage.ease, piece.swing])

  var bytes = List<u8>()
  for number in numbers { bytes.put_be16(u16(number)) }

  codec.base64_url(bytes)
}

// Returns none if the code is cut short, or describes a piece that breaks a rule.
pub fn decode(code: Str) -> Piece? {
  bytes = try codec.from_base64_exact(code, codec.base64_url_safe)
  numbers = List.filled_by(bytes.size / 2, i => 256 * Int(bytes[2 * i]) + bytes[2 * i + 1])
  [written_as, scale, pace, mark, step_count, twin_count, ..] = numbers else return none
  body = numbers[header_size..]
  twins_end = step_count + twin_count * twin_size
  if body.size < twins_end { return none }
  (passage, swing) = try decode_settings(written_as, body[twins_end..])

  var steps = List<Degree?>()
  for number in body[..step_count] {
    steps.push(if number == rest { none } else { try Degree.of(number) })
  }

  tune = try Melody.from_steps(steps, mark)
  var twins = List<Twin>()
  for chunk in body[step_count..twins_end].chunks(twin_size) { twins.push(try decode_twin(chunk)) }

  Piece.from_parts(
    tune,
    try Scale.all.get(scale),
    try Pace.of(pace),
    twins,
    passage: passage,
    swing: swing,
  )
}

fn decode_settings(written_as: Int, numbers: [Int]) -> (Passage, Swing)? {
  match (written_as, numbers) {
    (1, []) => (Passage {}, 0)
    (2, [length, tempo, ease]) => (try decode_passage(length, tempo, ease), 0)
    (3, [length, tempo, ease, swing]) =>
      (try decode_passage(length, tempo, ease), try Swing.of(swing))
    else => none
  }
}

fn decode_passage(length: Int, tempo: Int, ease: Int) -> Passage? {
  Passage { length: try Length.of(length), tempo: try Tempo.of(tempo), ease: try Ease.of(ease) }
}

fn decode_twin(numbers: [Int]) -> Twin? {
  var spots = List<Spot>()
  for pair in numbers[3..].chunks(2) {
    spots.push(Spot { x: try Coordinate.of(pair[0]), y: try Coordinate.of(pair[1]) })
  }

  Twin {
    name: try Name.all.get(numbers[0]),
    instrument: try Instrument.all.get(numbers[1]),
    register: try Register.all.get(numbers[2]),
    walk: try Walk.from_spots(spots),
  }
}
