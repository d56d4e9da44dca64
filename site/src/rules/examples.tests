import ./score { Score }

test "in every example the twins enter apart, and the pass takes under half a minute" (
  example: Example,
) {
  score = Score(example.piece())
  expect Set.of(score.parts.map(part => part.entrance())).size == score.parts.size
  expect score.length() < 30 * room.second
}
