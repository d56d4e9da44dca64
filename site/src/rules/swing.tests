// The room rounds spots and sizes, so a time here may be 0.01 s from the exact one.
import ./examples { Example }
import ./fixtures { Sketch, crossing, swung, trio }
import ./passage { Passage }
import ./piece { Piece }
import ./score { Score }
import ./time { in_seconds, seconds }
import ./tones { Tone }

fn played(piece: Piece, twin: Int) -> List<Tone> {
  tones.of_twin(piece, Score(piece), twin, tones.whole_pass(Score(piece)))
}

// When a twin plays the notes on these steps, which count from 1.
fn times(piece: Piece, twin: Int, steps: [Int], decimals: Int = 2) -> Text {
  starts = steps.map(step => played(piece, twin)[piece.melody.note_number(step - 1) - 1].start)
  starts.map(time => seconds(time).to_fixed(decimals)).join(" ")
}

test "each twin swings in its own time" {
  piece = swung(Example.crossing.piece(), 50)
  expect times(piece, 0, [1, 2, 3, 4, 46]) == "0.00 0.64 0.85 1.46 11.38"
  expect times(piece, 1, [1, 2, 3, 4, 46]) == "3.65 3.83 3.89 4.08 14.27"
}

test "the passage swings at its own tempo, and the ease at each step's" {
  steps: List<Int> = [29, 30, 31, 32, 33, 34]
  expect times(swung(crossing(8, 50, 3), 50), 0, steps) == "9.76 10.44 10.67 11.35 11.58 12.08"
  expect times(crossing(8, 50, 3), 0, steps) == "9.76 10.21 10.67 11.12 11.58 11.94"
}

test "even the quickest steps swing" {
  var piece = swung(crossing(48, 250, 0), 50)
  piece.pace = 180
  piece.melody.move_mark(0)
  twin = each(0, 1)
  expect times(piece, twin, [1, 2, 3, 4], decimals: 3) == "0.000 0.100 0.133 0.233"
  expect played(piece, twin).size == 45 and in_seconds(Score(piece).length()) == "3.20 s"
}

// The star is three and a half steps in, which takes Ada 0.35 s, Bob 0.875 and Eve 2.1875.
test "twins meet on an off-beat as it's heard, and enter to suit" {
  var piece = swung(trio(), 50)
  piece.melody.move_mark(3)
  expect Score(piece).parts.map(part => part.entrance()) == [1_837_500, 1_312_500, 0]
  for twin in 0..3 { expect played(piece, twin)[2].start == 2_187_500 }
  expect Score(piece).meeting == 2_187_500
}

// Eve takes 1.875 s to reach the passage, whose steps take a quarter of a second.
test "a passage that begins on an off-beat ends when it would without swing" {
  var piece = swung(trio(), 50)
  piece.melody.move_mark(3)
  piece.passage = Passage { length: 4 }
  expect times(piece, each(0, 1, 2), [4, 5, 7], decimals: 3) == "2.000 2.125 2.625"
  expect (Score(piece).meeting, Score(piece).parting) == (2_000_000, some(2_875_000))
}

// A slow model of the swing as README.md gives it: each note's time, counted from the twin's
// entrance, and then when the twin finishes.
fn model(piece: Piece, twin: Int) -> List<F64> {
  var moments = List<F64>(), walked = 0.0
  for i, length in swung(piece, 0).tempo_curve(twin) {
    late = if (i + 1) % 2 == 0 { F64(length) * F64(piece.swing) / 100.0 } else { 0.0 }
    if piece.melody.steps[i] is not none { moments.push(walked + late) }
    walked += F64(length)
  }

  moments + [walked]
}

test "each note begins and ends when the model says, and the marked ones are together" (
  sketch: Sketch,
) {
  piece = sketch.piece()
  score = Score(piece)
  for twin, part in score.parts {
    (moments, heard) = (model(piece, twin), played(piece, twin))
    expect heard.size == moments.size - 1
    for i, tone in heard {
      expect F64(tone.start - part.entrance()).is_near(moments[i], 1.0)
      expect F64(tone.start + tone.length - part.entrance()).is_near(moments[i + 1], 1.0)
    }

    expect heard.filter(tone => tone.is_marked).map(tone => tone.start) == [score.meeting]
  }
}

test "swing moves no entrance unless the star is on an off-beat, with no passage" (sketch: Sketch) {
  piece = sketch.piece()
  if piece.melody.mark % 2 == 1 and piece.passage.length == 0 { return }
  (score, even) = (Score(piece), Score(swung(piece, 0)))
  expect score.parts.map(part => part.entrance()) == even.parts.map(part => part.entrance())
  expect score.parting == even.parting
}

// The page gave these sums of the tones' starts and lengths before it had swing.
test "the examples have no swing, and sound as they did" {
  (example, starts, lengths) = each(
    (Example.eye_to_eye, 1_465_913_142, 51_979_686),
    (Example.crossing, 665_155_954, 23_364_879),
    (Example.jacques, 755_861_310, 35_351_323),
    (Example.rain, 1_023_175_869, 78_590_194),
    (Example.arm_in_arm, 1_038_983_112, 52_778_728),
    (Example.blank, 5_724_530, 3_881_721),
  )
  piece = example.piece()
  heard = tones.of_all_twins(piece, Score(piece), tones.whole_pass(Score(piece)))
  expect piece.swing == 0
  expect (heard.sum(tone => tone.start), heard.sum(tone => tone.length)) == (starts, lengths)
}
