import ./fixtures { Sketch, standing_at, trio }
import ./room { Spot }
import ./walk { Walk }

fn entrances(piece: Piece) -> List<Micros> { Score(piece).parts.map(part => part.entrance()) }

test "the slowest twin enters first, and the quickest last" {
  score = Score(trio())
  expect entrances(trio()) == [2_100_000, 1_500_000, 0]
  expect score.parts.map(part => part.exit()) == [2_900_000, 3_500_000, 5_000_000]
  expect (score.meeting, score.length()) == (2_500_000, 5_000_000)
}

test "twins who meet on the first note enter together" {
  var piece = trio()
  piece.melody.move_mark(0)
  expect entrances(piece) == [0, 0, 0]
}

test "redrawing the slowest walk moves the other entrances" {
  var piece = trio()
  piece.redraw(2, standing_at(0, 0))
  expect entrances(piece) == [600_000, 0, 600_000]
}

// walk.tests has this walk's curve, whose first four steps add up to 718,500.
test "a twin who sets off from the tiny corner takes its quick steps first" {
  var piece = trio()
  piece.redraw(1, Walk.along([Spot { x: 100, y: 100 }, Spot { x: 900, y: 900 }]))
  expect entrances(piece) == [2_100_000, 1_781_500, 0]
}

test "stepping back from the meeting, one step at a time, finds each entrance" (sketch: Sketch) {
  piece = sketch.piece()
  score = Score(piece)
  for i, part in score.parts {
    curve = piece.tempo_curve(i)
    var time = score.meeting
    if piece.melody.mark % 2 == 1 { time -= curve[piece.melody.mark] * piece.swing / 100 }
    for step in reverse 0..piece.melody.mark { time -= curve[step] }
    expect part.entrance() == time
  }
}
