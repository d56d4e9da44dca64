import ./score { Score }
import ./time { second }

test "in every example the twins enter apart, and the pass takes under half a minute" (
  example: Example,
) {
  score = Score(example.piece())
  expect Set.of(score.parts.map(part => part.entrance())).size == score.parts.size
  expect score.length() < 30 * second
}

test "only one example has a passage, and without it those twins would be seconds apart" (
  example: Example,
) {
  var piece = example.piece()
  if example != :arm_in_arm {
    expect piece.passage == Passage { length: 0, tempo: 100, ease: 0 }
    return
  }

  last = piece.melody.mark + piece.passage.length - 1
  expect Set.of(Score(piece).parts.map(part => part.steps[last].start)).size == 1
  piece.passage.length = 0
  starts = Score(piece).parts.map(part => part.steps[last].start).sorted()
  expect starts[starts.size - 1] - starts[0] > 2 * second
}
