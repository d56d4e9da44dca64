// Keeps the place in one pass through the piece. Sound has to be handed to the speaker a little
// ahead of the ear, so the pass is dealt out in stretches that follow on from each other.
import ./room { Micros, second }
import ./tones { Stretch }

// The speaker needs this much warning to start a tone on time.
pub const least_notice: Micros = second / 20

pub type Pass {
  // The time on the speaker's clock at which the score's time is zero.
  pub readonly origin: Micros,
  // These two are times in the score.
  pub readonly dealt_until: Micros,
  resumed_at: Micros,
}

pub fn Pass.new(position: Micros, now: Micros) -> Pass {
  claim result.dealt_until == position

  Pass { origin: now + least_notice - position, dealt_until: position, resumed_at: position }
}

// Gives the next stretch to play. If the page has stalled for so long that this is overdue, the
// whole pass slips later, so that no notes are skipped or piled up.
pub fn Pass.deal(edit self, now: Micros, lookahead: Micros) -> Stretch {
  claim result.from == old @dealt_until and result.until == @dealt_until
  claim result.from <= result.until

  // Nothing is asked for too late to be played on time, or before something that was dealt earlier.
  claim @origin + result.from >= now + least_notice
  claim @origin >= old @origin

  // A page that keeps up never disturbs the rhythm.
  claim if old @origin + result.from >= now + least_notice { @origin == old @origin }

  from = @dealt_until
  if @origin + from < now + least_notice { self = Pass(from, now) }
  @dealt_until = max(from, now + lookahead - @origin)
  Stretch { from, until: @dealt_until }
}

// The time in the score that's being heard.
pub fn Pass.position(self, now: Micros) -> Micros {
  // Pausing here and playing on skips nothing that wasn't dealt.
  claim result <= @dealt_until

  min(max(now - @origin, @resumed_at), @dealt_until)
}
