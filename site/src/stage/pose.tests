import ../rules/fixtures { trio }
import ../rules/score { Score }

fn bob_at(milliseconds: Int) -> (Presence, F64, F64) {
  pose = at(Score(trio()).parts[1], milliseconds * 1000)
  (pose.presence, pose.progress, pose.song)
}

test "a twin waits, walks while it sings its notes but not its rests, and stops" {
  expect bob_at(1499) == (:waiting, 0.0, 0.0)
  expect bob_at(1500) == (:walking, 0.0, 1.0)
  expect bob_at(1625) == (:walking, 0.0625, 0.5)
  expect bob_at(2000) == (:walking, 0.25, 0.0)
  expect bob_at(2500) == (:walking, 0.5, 1.0)
  expect bob_at(3500) == (:finished, 1.0, 0.0)
}
