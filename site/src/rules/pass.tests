import ./fixtures { Sketch }
import ./score { Score }
import ./tones { Tone }

const lookahead = 300_000

test "a pass that's stalled waits where it was, and goes on from there" {
  var pass = Pass(0, 10_000_000)
  expect pass.deal(10_000_000, lookahead) == Stretch { from: 0, until: 250_000 }
  expect pass.position(10_000_000) == 0
  expect pass.position(10_150_000) == 100_000
  expect pass.position(15_000_000) == 250_000
  expect pass.deal(15_000_000, lookahead) == Stretch { from: 250_000, until: 500_000 }
  expect pass.position(15_000_000) == 250_000
  expect pass.position(15_150_000) == 350_000
}

test "the rules hold at the speaker, however unevenly the page runs" (
  sketch: Sketch,
  stalls: List<u16>,
) {
  piece = sketch.piece()
  score = Score(piece)
  var now = 0, pass = Pass(0, 0), gaps = stalls, played = List<(Micros, Tone)>()
  while pass.dealt_until < score.length() {
    stretch = pass.deal(now, lookahead)
    for tone in tones.of_all_twins(piece, score, stretch) {
      played.push((pass.origin + tone.start, tone))
    }

    now += 1000 * Int(gaps.pop() else 200)
  }

  played.sort_by(((time, _)) => time)
  written = piece.melody.steps.filter_map(note => note.map(degree => piece.scale.pitch(degree)))
  for twin in piece.twins {
    own = played.filter(((_, tone)) => tone.twin == twin.name)
    expect own.map(((_, tone)) => tone.pitch - twin.register.semitones) == written
  }

  meetings = played.filter(((_, tone)) => tone.is_marked).map(((time, _)) => time)
  expect meetings == List.filled(piece.twins.size, meetings[0])
}
