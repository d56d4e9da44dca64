// The phrase for which the twins stay together. It begins on the marked step, wherever that is, and
// draws each twin from its own walk to one line across the slant. The walks are left as they are.
import json { Json }
import ./melody { Melody, most_steps }
import ./room { Depth, Pace, Spot }
import ./time { Micros, second }
import ./walk { Walk }

pub const slowest_tempo = 40
pub const quickest_tempo = 250
pub const longest_ease = 8

// The length and the ease are in steps, and the tempo is a percentage of the pace.
pub type Length = Int where 0 <= it <= most_steps
pub type Tempo = Int where slowest_tempo <= it <= quickest_tempo
pub type Ease = Int where 0 <= it <= longest_ease

pub data Passage { length: Length = 0, tempo: Tempo = 100, ease: Ease = 0 }
pub Passage is Json

// A run of the melody's steps, which includes `first` but not `end`. Steps count from 0.
pub data Span { first: Int, end: Int }

// The passage's steps, as far as the melody has room for them.
pub fn Passage.span(self, melody: Melody) -> Span {
  Span { first: melody.mark, end: min(melody.mark + @length, melody.steps.size) }
}

// The steps in which a twin may be off its own walk: the passage, its ease, and one more on each
// side, in which it sets off and comes back.
pub fn Passage.detour(self, melody: Melody) -> Span {
  Span { first, end } = @span(melody)
  Span { first: max(first - @ease - 1, 0), end: min(end + @ease + 1, melody.steps.size) }
}

// This is 1 for the step on either side of the span, and 0 or less for one within it.
fn Span.steps_away(self, step: Int) -> Int { max(@first - step, step - (@end - 1)) }

// The same for a twin who's part way through a step. The two agree in the middle of each step
// outside the span, so this falls from 1 to 0 in the half step next to it.
fn Span.steps_away_at(self, steps_taken: F64) -> F64 {
  gap = max(F64(@first) - steps_taken, steps_taken - F64(@end))
  min(2.0 * gap, gap + 0.5)
}

// This comes from the tempo and not from the line, whose rounding would add up over many steps.
pub fn Passage.step_time(self, pace: Pace) -> Micros {
  claim room.shortest_step <= result <= room.longest_step

  // It's an eighth note at that percentage of the pace, to within four microseconds.
  claim 0 <= 30 * second * 100 / (pace * @tempo) - result <= 4

  room.middle.step_time(pace) * 100 / @tempo
}

// Where along the slant a twin has the passage's tempo.
pub fn Passage.line(self) -> Depth { room.depth_with_tempo(@tempo) }

// How long each step takes for a twin who has this walk.
pub fn Passage.tempo_curve(self, walk: Walk, melody: Melody, pace: Pace) -> List<Micros> {
  spec drawn = walk.tempo_curve(melody.steps.size, pace)
  spec last = melody.mark + @length - 1
  claim result.size == melody.steps.size
  claim every time in result { room.shortest_step <= time <= room.longest_step }

  // Without a length, the other two settings have no effect.
  claim if @length == 0 { result == drawn }

  // The passage goes at its tempo, and a step beyond the ease keeps its own.
  claim every step, time in result {
    if melody.mark <= step <= last { time == @step_time(pace) }
  }

  claim every step, time in result {
    if step < melody.mark - @ease or step > last + @ease { time == drawn[step] }
  }

  // The ease is the same going in and coming out.
  claim every step, time in result {
    every k in 1..=@ease {
      if @length > 0 and (step == melody.mark - k or step == last + k) {
        time == @eased(walk.mid_step(step, result.size), k).step_time(pace)
      }
    }
  }

  own = walk.tempo_curve(melody.steps.size, pace)
  if @length == 0 { return own }

  span = @span(melody)
  List.filled_by(own.size, step => {
    away = span.steps_away(step)
    if away <= 0 {
      @step_time(pace)
    } else if away <= @ease {
      @eased(walk.mid_step(step, own.size), away).step_time(pace)
    } else {
      own[step]
    }
  })
}

// Where a twin is when it's `away` steps from the passage, and its walk has reached `own`.
fn Passage.eased(self, own: Spot, away: Int) -> Spot {
  require 1 <= away <= @ease

  // It has gone (E + 1 - k) / (E + 1) of the way to the line, to the nearest whole depth.
  spec gone = result.depth() - own.depth()
  spec way = @line() - own.depth()
  claim 2 * (gone * (@ease + 1) - way * (@ease + 1 - away)).abs() <= @ease + 1

  // It never sets off the wrong way, or overshoots.
  claim 0 <= gone <= way or way <= gone <= 0

  whole = @ease + 1
  own.at_depth((own.depth() * away + @line() * (whole - away) + whole / 2) / whole)
}

// Where a twin is when this fraction of its walk is behind it. It's on the line for the whole of
// the passage, and in the middle of any other step it's where that step is timed from.
pub fn Passage.spot_at(self, walk: Walk, melody: Melody, fraction: F64) -> Spot {
  own = walk.spot_at(fraction)
  if @length == 0 { return own }

  away = @span(melody).steps_away_at(fraction * F64(melody.steps.size))
  share = (1.0 - away / F64(@ease + 1)).clamp(0.0, 1.0)
  depth = F64(own.depth()) + F64(@line() - own.depth()) * share
  own.at_depth(depth.round().to_int_clamped(0, 2 * room.floor_width))
}
