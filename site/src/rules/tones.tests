import ./fixtures { trio }
import ./passage { Passage }

fn heard(from: Micros, until: Micros) -> List<Tone> {
  of_all_twins(trio(), Score(trio()), Stretch { from, until })
}

test "a twin plays the melody in its own register, and holds notes through rests" {
  ada = heard(0, 5_000_000).filter(tone => tone.twin == :ada)
  expect ada.map(tone => tone.pitch) == [72, 74, 76, 79, 81]
  expect ada.map(tone => tone.start / 1000) == [2100, 2200, 2400, 2500, 2700]
  expect ada.map(tone => tone.length / 1000) == [100, 200, 100, 200, 200]
  expect ada.map(tone => tone.is_marked) == [false, false, false, true, false]
}

test "the meeting is one note from each twin, heard from where it stands" {
  meeting = heard(2_500_000, 2_500_001)
  expect meeting.map(tone => (tone.instrument, tone.pitch, tone.side))
    == [(:music_box, 79, -1.0), (:marimba, 67, 0.0), (:harp, 55, 1.0)]
  expect heard(2_499_999, 2_500_000).is_empty()
}

test "in the passage, a twin is heard from where it has walked to" {
  var piece = trio()
  piece.passage = Passage { length: 2 }
  ada = of_twin(piece, Score(piece), 0, whole_pass(Score(piece)))
  expect ada.map(tone => tone.side) == [-1.0, -1.0, -1.0, 0.0, 0.0]
}
