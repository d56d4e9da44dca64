// The tangle's layout. Time runs to the right. Above, each twin is a thread that rises as it gets
// ahead of the others, so threads touch where twins are on the same note. Below, each twin has a
// lane with a tick for every note.
import ../rules/score { Part, Score }
import ../rules/time { Micros, second }
import ../rules/vector { Vector }

pub const height = 222.0
pub const left = 40.0
pub const top = 10.0
pub const bottom = 206.0

const lane_height = 11.0
const gap_above_lanes = 10.0
const right_margin = 10.0
const least_label_width = 50.0

// Twins who are almost in step shouldn't be stretched to look far apart.
const smallest_range = second / 4

// `average_times` has when the twins reach each step, on average, and `range` is the furthest that
// any of them strays from that.
pub type Chart {
  pub readonly width: F64,
  pub readonly length: Micros,
  twin_count: Int,
  average_times: List<Micros>,
  range: Micros,
}

pub fn Chart.new(score: Score, width: F64) -> Chart {
  all_times = score.parts.map(times_of)
  average_times =
    List.filled_by(all_times[0].size, i => all_times.sum(times => times[i]) / all_times.size)
  var range = smallest_range
  for times in all_times {
    for i, time in times { range = max(range, (time - average_times[i]).abs()) }
  }

  Chart { width, length: score.length(), twin_count: score.parts.size, average_times, range }
}

// When each step's note is heard, or would be if it's a rest, and then when the last step ends.
fn times_of(part: Part) -> List<Micros> { part.steps.map(step => step.onset) + [part.exit()] }

pub fn Chart.right(self) -> F64 { @width - right_margin }

pub fn Chart.x(self, time: Micros) -> F64 {
  (left + (@right() - left) * F64(time) / F64(@length)).round_to(1)
}

pub fn Chart.time_at(self, x: F64) -> Micros {
  ((x - left) / (@right() - left) * F64(@length)).to_int_clamped(0, @length)
}

pub fn Chart.threads_bottom(self) -> F64 {
  bottom - lane_height * F64(@twin_count) - gap_above_lanes
}

// A point for each step, and one for the end.
pub fn Chart.thread(self, part: Part) -> List<Vector> {
  times = times_of(part)
  half_height = (@threads_bottom() - top) / 2.0
  List.filled_by(times.size, i => {
    lateness = F64(times[i] - @average_times[i]) / F64(@range)
    Vector(@x(times[i]), top + half_height * (1.0 + lateness))
  })
}

pub fn Chart.lane_y(self, index: Int) -> F64 {
  bottom - lane_height * (F64(@twin_count - index) - 0.5)
}

// The whole seconds to write along the bottom.
pub fn Chart.labeled_seconds(self) -> List<Int> {
  last = @length / second
  spacing = [1, 2, 5, 10].first_where(it => @x(it * second) - left >= least_label_width) else 20
  List.filled_by(last / spacing + 1, i => i * spacing)
}
