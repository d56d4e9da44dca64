// Keeps the place in one pass through the piece. Sound has to be handed to the speaker a little
// ahead of the ear, so the pass is dealt out in stretches that follow on from each other.
import ./time { Micros, second }
import ./tones { Stretch }

// The speaker needs this much warning to start a tone on time.
pub const least_notice: Micros = second / 20

pub type Pass {
  // The time on the speaker's clock at which the score's time is zero.
  pub readonly origin: Micros,
  // What was dealt before the last slip still sounds by this origin.
  earlier_origin: Micros,
  // These three are times in the score. At the last slip, the speaker still had to play from
  // `slipped_at` up to `resumed_at`.
  slipped_at: Micros,
  resumed_at: Micros,
  pub readonly dealt_until: Micros,
}
  claim @earlier_origin <= @origin and @slipped_at <= @resumed_at <= @dealt_until
  // That will have been played by the next slip, so one earlier origin is enough.
  claim @slipped_at == @resumed_at or @resumed_at + least_notice <= @dealt_until

pub fn Pass.new(position: Micros, now: Micros) -> Pass {
  claim result.dealt_until == position and result.slipped_at == position

  origin = now + least_notice - position
  Pass {
    origin,
    earlier_origin: origin,
    slipped_at: position,
    resumed_at: position,
    dealt_until: position,
  }
}

// Gives the next stretch to play. If the page has stalled for so long that this is overdue, the
// whole pass slips later, so that no notes are skipped or piled up.
pub fn Pass.deal(edit self, now: Micros, lookahead: Micros) -> Stretch {
  require lookahead >= 2 * least_notice
  claim result.from == old @dealt_until and result.until == @dealt_until
  claim result.from <= result.until

  // Nothing is asked for too late to be played on time, or before something that was dealt earlier.
  claim @origin + result.from >= now + least_notice
  claim @origin >= old @origin

  // The speaker gets enough to last for the lookahead, and no more.
  claim @origin + result.until >= now + lookahead
  claim result.from == result.until or @origin + result.until == now + lookahead

  // From now on, a note is behind the position just when the speaker has begun it, whether it's in
  // this stretch or an earlier one. So pausing there and playing on skips and repeats nothing.
  claim every later: Micros {
    if @position(later) returns heard {
      every start in result.from..result.until { (start < heard) == (@origin + start < later) }
    }
  }

  claim every later: Micros {
    if later >= now and @position(later) returns heard and (old self).position(later) returns was {
      min(heard, result.from) == was
    }
  }

  // A page that keeps up never disturbs the rhythm.
  claim if old @origin + result.from >= now + least_notice { @origin == old @origin }

  from = @dealt_until
  if @origin + from < now + least_notice {
    @slipped_at = @position(now)
    @resumed_at = from
    @earlier_origin = @origin
    @origin = now + least_notice - from
  }

  @dealt_until = max(from, now + lookahead - @origin)
  Stretch { from, until: @dealt_until }
}

// The time in the score that's being heard.
pub fn Pass.position(self, now: Micros) -> Micros {
  // Pausing here and playing on skips nothing that wasn't dealt.
  claim result <= @dealt_until

  before_slip = (now - @earlier_origin).clamp(@slipped_at, @resumed_at)
  (now - @origin).clamp(before_slip, @dealt_until)
}
