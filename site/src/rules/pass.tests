import ./fixtures { Sketch }
import ./piece { Piece }
import ./score { Score }
import ./tones { Tone }

const lookahead = 300_000

test "a pass that's stalled waits where it was, and goes on from there" {
  var pass = Pass(0, 10_000_000)
  expect pass.deal(10_000_000, lookahead) == Stretch { from: 0, until: 250_000 }
  expect pass.position(10_000_000) == 0
  expect pass.position(10_150_000) == 100_000
  expect pass.position(15_000_000) == 250_000
  expect pass.deal(15_000_000, lookahead) == Stretch { from: 250_000, until: 500_000 }
  expect pass.position(15_000_000) == 250_000
  expect pass.position(15_150_000) == 350_000
}

test "the rules hold at the speaker, however unevenly the page runs" (
  sketch: Sketch,
  stalls: List<u16>,
) {
  piece = sketch.piece()
  score = Score(piece)
  var now = 0, pass = Pass(0, 0), gaps = stalls, played = List<(Micros, Tone)>()
  while pass.dealt_until < score.length() {
    stretch = pass.deal(now, lookahead)
    for tone in tones.of_all_twins(piece, score, stretch) {
      played.push((pass.origin + tone.start, tone))
    }

    now += 1000 * Int(gaps.pop() else 200)
  }

  expect_the_rules(piece, played)
}

// `played` has each tone with the time at which the speaker began it.
fn expect_the_rules(piece: Piece, take played: List<(Micros, Tone)>) {
  played.sort_by(((time, _)) => time)
  written = piece.melody.steps.filter_map(note => note.map(degree => piece.scale.pitch(degree)))
  for twin in piece.twins {
    own = played.filter(((_, tone)) => tone.twin == twin.name)
    expect own.map(((_, tone)) => tone.pitch - twin.register.semitones) == written
  }

  meetings = played.filter(((_, tone)) => tone.is_marked).map(((time, _)) => time)
  expect meetings == List.filled(piece.twins.size, meetings[0])
}

test "pausing just after a short stall doesn't skip what was dealt before it" {
  var pass = Pass(0, 0)
  _ = pass.deal(0, lookahead)

  // The speaker has 30 ms left to play, which is too little notice, so the pass slips by 20.
  expect pass.deal(270_000, lookahead).from == 250_000
  expect [270_000, 290_000, 310_000, 330_000].map(now => pass.position(now))
    == [220_000, 240_000, 250_000, 260_000]
}

// How long the page takes to come back. After a stumble, the speaker has only just not run dry.
table Gap | time: Micros {
  instant | 0
  usual   | 50_000
  stumble | 255_000
  stall   | 400_000
}

type Event = tick | pause

test "each note is heard once, whatever the mix of stalls and pauses" (
  sketch: Sketch,
  events: List<(Gap, Event)>,
) {
  piece = sketch.piece()
  score = Score(piece)

  // The events come round again and again, and the two ticks make sure that the pass gets on.
  round = events + [(Gap.instant, Event.tick), (Gap.stumble, Event.tick)]
  var now = 0, pass = Pass(0, 0), speaker = List<(Micros, Tone)>(), turn = 0
  while pass.position(now) < score.length() {
    (gap, event) = round[turn % round.size]
    now += gap.time
    turn += 1
    match event {
      :tick => for tone in tones.of_all_twins(piece, score, pass.deal(now, lookahead)) {
        speaker.push((pass.origin + tone.start, tone))
      }
      :pause => {
        speaker.retain(((time, _)) => time < now)
        pass = Pass(pass.position(now), now)
      }
    }
  }

  expect_the_rules(piece, speaker)
}
