import ../rules/fixtures { swung, trio }
import ../rules/score { Score }

fn bob_at(milliseconds: Int, swing: Int = 0) -> (Presence, F64, F64) {
  pose = at(Score(swung(trio(), swing)).parts[1], milliseconds * 1000)
  (pose.presence, pose.progress, pose.song)
}

test "a twin waits, walks while it sings its notes but not its rests, and stops" {
  expect bob_at(1499) == (:waiting, 0.0, 0.0)
  expect bob_at(1500) == (:walking, 0.0, 1.0)
  expect bob_at(1625) == (:walking, 0.0625, 0.5)
  expect bob_at(2000) == (:walking, 0.25, 0.0)
  expect bob_at(2500) == (:walking, 0.5, 1.0)
  expect bob_at(3500) == (:finished, 1.0, 0.0)
}

// Bob's second step begins at 1.75 s, and its note at 1.875.
test "a twin's feet keep even time, while its mouth waits for a swung note" {
  expect bob_at(1750, swing: 50) == (:walking, 0.125, 0.0)
  expect bob_at(1875, swing: 50) == (:walking, 0.1875, 1.0)
  expect bob_at(2000, swing: 50) == (:walking, 0.25, 0.5)
}
