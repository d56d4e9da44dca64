// The room rounds spots and sizes, so a figure here may be 0.01 s or 1 bpm from the exact one.
import ./fixtures { Sketch, crossing, swung }
import ./piece { Piece }
import ./room
import ./score { Score }
import ./time { in_seconds, seconds }

// The tempos of a twin's steps from `first` to `last`, which count from 1.
fn bpm(piece: Piece, twin: Int, first: Int, last: Int) -> List<Int> {
  piece.tempo_curve(twin)[first - 1..last].map(room.tempo)
}

// Each twin's entrance, then the meeting, and then the parting.
fn times(piece: Piece) -> Text {
  score = Score(piece)
  moments = score.parts.map(part => part.entrance()) + [score.meeting, score.parting else 0]
  moments.map(time => seconds(time).to_fixed(2)).join(" ")
}

test "with no ease, only the passage's own steps change" {
  piece = crossing(8, 100, 0)
  expect times(piece) == "0.00 3.65 7.66 9.48"
  expect bpm(piece, 0, 25, 33) == List.filled(8, 132) + [165]
  expect bpm(piece, 1, 25, 33) == List.filled(8, 132) + [105]
  expect Score(piece).parts.map(part => in_seconds(part.steps[33].start)) == ["9.66 s", "9.77 s"]
}

test "an ease of three gathers the twins by quarters, and parts them by quarters" {
  piece = crossing(8, 50, 3)
  expect times(piece) == "0.00 3.63 7.94 11.58"
  expect bpm(piece, 0, 21, 36) == [120, 106, 92, 79] + List.filled(8, 66) + [84, 107, 138, 180]
  expect bpm(piece, 1, 21, 36) == [145, 117, 96, 79] + List.filled(8, 66) + [75, 83, 90, 97]
}

test "what falls past the end of the melody is left out" {
  var piece = crossing(8, 50, 3)
  piece.melody.move_mark(44)
  expect times(piece) == "0.00 1.40 11.54 13.36"
  expect Score(piece).parts.all(part => part.exit() == Score(piece).parting)
}

test "an ease that begins before the melody does is cut short, and not squeezed" {
  var piece = crossing(8, 50, 3)
  piece.melody.move_mark(1)
  expect times(piece) == "0.00 0.13 0.45 4.09"
  expect bpm(piece, 0, 1, 1) == [67] and bpm(piece, 1, 1, 1) == [93]
}

test "a passage's span and its detour stop at the melody's ends" {
  var piece = crossing(8, 50, 3)
  (mark, span, detour) =
    each((24, (24, 32), (20, 36)), (1, (1, 9), (0, 13)), (44, (44, 48), (40, 48)))
  piece.melody.move_mark(mark)
  expect piece.passage.span(piece.melody) == Span { first: span.0, end: span.1 }
  expect piece.passage.detour(piece.melody) == Span { first: detour.0, end: detour.1 }
}

test "a step outside a span is as far away as a twin who's in the middle of it" {
  span = Span { first: 4, end: 7 }
  (step, away) = each((0, 4), (3, 1), (7, 1), (9, 3))
  expect span.steps_away(step) == away and span.steps_away_at(F64(step) + 0.5) == F64(away)
}

test "the line is where a twin has the passage's tempo" {
  expect [250, 100, 50, 40].map(tempo => Passage { tempo }.line()) == [0, 1000, 1778, 2000]
  for tempo in slowest_tempo..=quickest_tempo {
    size = room.middle.at_depth(Passage { tempo }.line()).size()
    expect (size * tempo - 100 * room.life_size).abs() <= 2 * tempo
  }
}

test "a twin is drawn at the size that goes with each step's tempo" (sketch: Sketch) {
  piece = sketch.piece()
  for i, twin in piece.twins {
    curve = piece.tempo_curve(i)
    for step, time in curve {
      fraction = (F64(step) + 0.5) / F64(curve.size)
      drawn = piece.passage.spot_at(twin.walk, piece.melody, fraction).step_time(piece.pace)
      expect (drawn - time).abs() <= time / 150
    }
  }
}

test "a twin is on the line from its star to the passage's end, and on its own walk beyond the ease" (
  sketch: Sketch,
) {
  piece = sketch.piece()
  (passage, tune, walk) = (piece.passage, piece.melody, piece.twins[0].walk)
  course = swung(piece, 0).course(piece.twins[0])
  for step in 0..=tune.steps.size {
    footprint = course.footprint(step)
    gap = max(tune.mark - step, step - tune.mark - passage.length)
    if passage.length == 0 or gap > passage.ease {
      expect footprint == walk.spot_at(F64(step) / F64(tune.steps.size))
    } else if gap <= 0 {
      expect footprint.depth() == passage.line()
    }
  }
}

test "a twin walks to the line and back without a jump, even with no ease" {
  piece = crossing(8, each(40, 100, 250), each(0, 1, 8))
  path = List.filled_by(
    4801,
    i => piece.passage.spot_at(piece.twins[0].walk, piece.melody, F64(i) / 4800.0).point(),
  )
  for i in 1..path.size { expect path[i - 1].distance_to(path[i]) < 30.0 }
}

// From here on is a slow model of the passage as README.md gives it, with nothing rounded.
fn percent_at(depth: F64) -> F64 { 100.0 * (10_000.0 - 3.0 * depth) / (4000.0 + 3.0 * depth) }

fn find_line(percent: F64) -> F64 {
  var low = 0.0, high = 2000.0
  for _ in 0..40 {
    half = (low + high) / 2.0
    if percent_at(half) > percent { low = half } else { high = half }
  }

  low
}

// How much of the way to the line each step is.
fn shares(piece: Piece) -> List<F64> {
  Passage { length, ease, .. } = piece.passage
  first = piece.melody.mark
  var by_step = Map<Int, F64>()
  for step in first..first + length { by_step[step] = 1.0 }
  if length > 0 {
    for k in 1..=ease {
      by_step[first - k] = F64(ease + 1 - k) / F64(ease + 1)
      by_step[first + length - 1 + k] = F64(ease + 1 - k) / F64(ease + 1)
    }
  }

  List.filled_by(piece.melody.steps.size, step => by_step.get(step) else 0.0)
}

// A size is rounded down to a thousandth, which is up to 1 in 400 of it, and a depth is whole.
test "each step takes as long as the model says" (sketch: Sketch) {
  piece = sketch.piece()
  line = find_line(F64(piece.passage.tempo))
  for i, twin in piece.twins {
    curve = piece.tempo_curve(i)
    for step, share in shares(piece) {
      own = twin.walk.mid_step(step, curve.size)
      depth = F64(own.depth()) + (line - F64(own.depth())) * share
      exact = 30_000_000.0 / F64(piece.pace) * 100.0 / percent_at(depth)
      slack = if share == 1.0 { 4.0 } else { exact * 0.0035 }
      expect (F64(curve[step]) - exact).abs() <= slack
      if share == 0.0 { expect curve[step] == own.step_time(piece.pace) }
    }
  }
}
