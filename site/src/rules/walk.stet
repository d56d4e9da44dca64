// A twin's walk over the floor. It's taken once for each pass, in as many equal steps as the melody
// has, so it's also the twin's tempo curve, wherever a passage doesn't draw the twin away from it.
import json { Json }
import ./melody { StepCount }
import ./room { Pace, Shift, Spot }
import ./time { Micros }
import ./vector { Vector }

pub const leg_count = 48

// The spots begin evenly spaced along the line that was drawn, however fast the hand moved.
pub type Walk { pub readonly spots: List<Spot> }
  claim @spots.size == leg_count + 1

pub Walk is Json

pub fn Walk.from_spots(spots: List<Spot>) -> Walk? {
  if spots.size == leg_count + 1 { Walk { spots } } else { none }
}

// A line of one point gives a walk on the spot.
pub fn Walk.along(line: [Spot]) -> Walk {
  require not line.is_empty()

  distances = distances_along(line)
  leg = distances[line.size - 1] / F64(leg_count)
  Walk { spots: List.filled_by(leg_count + 1, i => spot_along(line, distances, leg * F64(i))) }
}

// How far each of the line's points is from its start.
fn distances_along(line: [Spot]) -> List<F64> {
  var distances: List<F64> = [0.0]
  for i in 1..line.size {
    distances.push(distances[i - 1] + line[i - 1].point().distance_to(line[i].point()))
  }

  distances
}

fn spot_along(line: [Spot], distances: [F64], distance: F64) -> Spot {
  next = distances.partition_point(passed => passed <= distance)
  if next == line.size { return line[next - 1] }
  fraction = (distance - distances[next - 1]) / (distances[next] - distances[next - 1])
  Spot.nearest(line[next - 1].point().toward(line[next].point(), fraction))
}

// Where the twin is when this fraction of the walk is behind it.
pub fn Walk.spot_at(self, fraction: F64) -> Spot {
  legs = fraction.clamp(0.0, 1.0) * F64(leg_count)
  leg = legs.floor().to_int_clamped(0, leg_count - 1)
  Spot.nearest(@spots[leg].point().toward(@spots[leg + 1].point(), legs - F64(leg)))
}

// How long each step takes, which is set by where the twin is in the middle of that step.
pub fn Walk.tempo_curve(self, step_count: StepCount, pace: Pace) -> List<Micros> {
  claim result.size == step_count
  claim every time in result { room.shortest_step <= time <= room.longest_step }
  claim every step, time in result { time == @mid_step(step, step_count).step_time(pace) }

  List.filled_by(step_count, step => @mid_step(step, step_count).step_time(pace))
}

// Where the twin is in the middle of this step.
pub fn Walk.mid_step(self, step: Int, step_count: StepCount) -> Spot {
  require 0 <= step < step_count

  // It's on the right leg of the walk, and rounding takes it no further along the slant than that.
  spec from = @spots[leg_under(step, step_count)]
  spec to = @spots[leg_under(step, step_count) + 1]
  claim is_between(result.x, from.x, to.x) and is_between(result.y, from.y, to.y)
  claim is_between(result.depth(), from.depth(), to.depth())

  half_steps = 2 * step_count
  progress = (2 * step + 1) * leg_count
  leg = progress / half_steps
  part_way(@spots[leg], @spots[leg + 1], progress % half_steps, half_steps)
}

spec fn leg_under(step: Int, step_count: StepCount) -> Int {
  (step * leg_count + leg_count / 2) / step_count
}

spec fn is_between(number: Int, one: Int, other: Int) -> Bool {
  one <= number <= other or other <= number <= one
}

// The spot that's `part` out of `whole` of the way. A tie rounds x up and y down, since rounding
// both alike would make the tempo waver on a walk across the slant.
fn part_way(from: Spot, to: Spot, part: Int, whole: Int) -> Spot {
  require 0 <= part < whole <= 2 * melody.most_steps
  claim is_between(result.x, from.x, to.x) and is_between(result.y, from.y, to.y)
  claim is_between(result.depth(), from.depth(), to.depth())

  // Apart from rounding, its depth doesn't depend on where the two spots are across the slant.
  claim 0 <= result.depth() - (from.depth() * (whole - part) + to.depth() * part) / whole <= 1

  Spot {
    x: (from.x * (whole - part) + to.x * part + whole / 2) / whole,
    y: (from.y * (whole - part) + to.y * part + (whole - 1) / 2) / whole,
  }
}

// A walk that heads for the huge corner never speeds up, and one that heads for the tiny corner
// never slows down.
pub proof fn the_tempo_follows_the_walk(walk: Walk, step: Int, step_count: StepCount, pace: Pace) {
  require 0 < step < step_count

  spec spots = walk.spots
  spec curve = walk.tempo_curve(step_count, pace)
  spec goes_deeper = every i in 1..spots.size { spots[i - 1].depth() <= spots[i].depth() }
  spec comes_back = every i in 1..spots.size { spots[i - 1].depth() >= spots[i].depth() }
  claim if goes_deeper { curve[step - 1] <= curve[step] }
  claim if comes_back { curve[step - 1] >= curve[step] }

  spec before = walk.mid_step(step - 1, step_count)
  spec now = walk.mid_step(step, step_count)

  // There are no more steps than legs, so a spot of the walk lies between these two.
  prove leg_under(step - 1, step_count) < leg_under(step, step_count)
  if before.depth() <= now.depth() { room.the_room_slants_one_way(before, now, pace) }
  if now.depth() <= before.depth() { room.the_room_slants_one_way(now, before, pace) }
}

pub fn Walk.reversed(self) -> Walk { Walk { spots: @spots.reversed() } }

// The same walk, this far to one side across the slant. Any part that meets a wall goes along it.
pub fn Walk.in_lane(self, lane: Int) -> Walk {
  by = Vector(1.0, -1.0) * F64(lane)
  Walk { spots: @spots.map(spot => Spot.nearest(spot.point() + by)) }
}

// The same walk, moved toward the huge corner, or toward the tiny one if `distance` is negative.
// Returns none if any part would have to go beyond that corner.
pub fn Walk.shifted(self, distance: Shift) -> Walk? {
  claim (result is none) == any spot in @spots {
    not (0 <= spot.depth() + 2 * distance <= 2 * room.floor_width)
  }

  // Every part goes the same distance along the slant.
  claim if result is some(walk) {
    every i, spot in walk.spots { spot.depth() == @spots[i].depth() + 2 * distance }
  }

  var spots = List<Spot>()
  for spot in @spots { spots.push(try spot.shifted(distance)) }

  Walk { spots }
}

// After a shift, the opposite one is allowed, and gives back the tempo curve. A slide along a wall
// isn't undone, so a step may be timed from a depth that was rounded the other way.
pub proof fn a_shift_is_undone(walk: Walk, distance: Shift, step: Int, step_count: StepCount) {
  require 0 <= step < step_count

  spec was = walk.mid_step(step, step_count).depth()
  claim if walk.shifted(distance) is some(there) {
    there.shifted(-distance) is some(back)
      and was - 1 <= back.mid_step(step, step_count).depth() <= was + 1
  }

  if walk.shifted(distance) is some(there) and there.shifted(-distance) is some(back) {
    spec leg = (2 * step + 1) * leg_count / (2 * step_count)
    prove back.spots[leg].depth() == walk.spots[leg].depth()
    prove back.spots[leg + 1].depth() == walk.spots[leg + 1].depth()
  }
}
