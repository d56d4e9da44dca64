// A twin's walk over the floor. It's taken once for each pass, in as many equal steps as the melody
// has, so it's also the twin's tempo curve.
import json { Json }
import ./melody { StepCount }
import ./room { Micros, Pace, Spot }
import ./vector { Vector }

pub const leg_count = 48

// The spots are evenly spaced along the line that was drawn, however fast the hand moved.
pub type Walk { pub readonly spots: List<Spot> }
  claim @spots.size == leg_count + 1

pub Walk is Json

pub fn Walk.from_spots(spots: List<Spot>) -> Walk? {
  if spots.size == leg_count + 1 { Walk { spots } } else { none }
}

// A line of one point gives a walk on the spot.
pub fn Walk.along(line: [Spot]) -> Walk {
  require not line.is_empty()

  distances = distances_along(line)
  leg = distances[line.size - 1] / F64(leg_count)
  Walk { spots: List.filled_by(leg_count + 1, i => spot_along(line, distances, leg * F64(i))) }
}

// How far each of the line's points is from its start.
fn distances_along(line: [Spot]) -> List<F64> {
  var distances: List<F64> = [0.0]
  for i in 1..line.size {
    distances.push(distances[i - 1] + line[i - 1].point().distance_to(line[i].point()))
  }

  distances
}

fn spot_along(line: [Spot], distances: [F64], distance: F64) -> Spot {
  next = distances.partition_point(passed => passed <= distance)
  if next == line.size { return line[next - 1] }
  fraction = (distance - distances[next - 1]) / (distances[next] - distances[next - 1])
  Spot.nearest(line[next - 1].point().toward(line[next].point(), fraction))
}

// Where the twin is when this fraction of the walk is behind it.
pub fn Walk.spot_at(self, fraction: F64) -> Spot {
  legs = fraction.clamp(0.0, 1.0) * F64(leg_count)
  leg = legs.floor().to_int_clamped(0, leg_count - 1)
  Spot.nearest(@spots[leg].point().toward(@spots[leg + 1].point(), legs - F64(leg)))
}

// Where the twin is as it begins this step.
pub fn Walk.footprint(self, step: Int, step_count: Int) -> Spot {
  @spot_at(F64(step) / F64(step_count))
}

// How long each step takes, which is set by where the twin is in the middle of that step.
pub fn Walk.tempo_curve(self, step_count: StepCount, pace: Pace) -> List<Micros> {
  claim result.size == step_count
  claim every time in result { room.shortest_step <= time <= room.longest_step }

  List.filled_by(step_count, step => @spot_at((F64(step) + 0.5) / F64(step_count)).step_time(pace))
}

pub fn Walk.reversed(self) -> Walk { Walk { spots: @spots.reversed() } }

// The same walk, moved toward the huge corner, or toward the tiny one if `distance` is negative.
// Any part that meets a wall goes along it.
pub fn Walk.shifted(self, distance: F64) -> Walk {
  Walk { spots: @spots.map(spot => Spot.nearest(spot.point() + Vector(distance, distance))) }
}
