// Ready-made walks, for someone who can't or would rather not draw one.
import random { Rng }
import ./room { Spot }
import ./twin { Name }
import ./vector { Vector }
import ./walk { Walk }

const rounding_passes = 4

pub table Route | label: Str {
  speed_up      | "Speed up"
  slow_down     | "Slow down"
  sway          | "Sway"
  spiral        | "Spiral"
  stand_still   | "Stand still"
}

// A route has to stay 200 from each wall once its corners are cut, to leave room for the lanes.
table waypoints(route: Route) -> List<(Int, Int)> {
  :speed_up    => [(800, 800), (200, 200)]
  :slow_down   => [(200, 200), (800, 800)]
  :sway        => [(200, 400), (780, 920), (150, 150), (920, 780), (400, 200)]
  :spiral      => [
    (800, 800), (200, 800), (200, 200), (760, 200), (760, 660), (350, 660), (350, 350), (610, 350),
    (560, 520),
  ]
  :stand_still => [(500, 500)]
}

// Twins on one route keep to their own lanes. These run across the slant, so the tempo is the same.
table lane(name: Name) -> Int {
  :ada  => -200
  :bob  => 200
  :eve  => -40
  :otto => 120
  :pip  => -120
  :viv  => 40
}

pub fn Route.walk(self, name: Name) -> Walk { guided_by(waypoints(self)).in_lane(lane(name)) }

pub fn wander(edit rng: Rng) -> Walk {
  guided_by(List.filled_by(rng.between(4, 6), _ => (rng.between(40, 960), rng.between(40, 960))))
}

// A smooth walk from the first point to the last, which bends toward those in between.
pub fn guided_by(points: [(Int, Int)]) -> Walk {
  var line = points.map(((x, y)) => Vector(F64(x), F64(y)))
  for _ in 0..rounding_passes { line = cut_corners(line) }

  Walk.along(line.map(point => Spot.nearest(point)))
}

// One round of Chaikin's method.
fn cut_corners(line: [Vector]) -> List<Vector> {
  var cut: List<Vector> = [line[0]]
  for i in 1..line.size {
    cut.push(line[i - 1].toward(line[i], 0.25))
    cut.push(line[i - 1].toward(line[i], 0.75))
  }

  cut.push(line[line.size - 1])
  cut
}
