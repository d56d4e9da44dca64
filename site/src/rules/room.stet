// The room's trick: where a twin stands sets its size, and its size sets how long its steps take.
import json { Json }
import ./melody { steps_per_beat }
import ./time { Micros, second }
import ./vector { Vector }

pub const floor_width = 1000

// Sizes are in thousandths of this, which is a twin's size in the middle of the room.
pub const life_size = 1000
pub const tiniest = 400
pub const hugest = 2500

pub const slowest_pace = 50
pub const quickest_pace = 180

pub const shortest_step = second / 20
pub const longest_step = 3 * second / 2

pub type Coordinate = Int where 0 <= it <= floor_width
pub type Depth = Int where 0 <= it <= 2 * floor_width
pub type Shift = Int where -floor_width <= it <= floor_width

// The beats a minute of a twin who stands in the middle of the room.
pub type Pace = Int where slowest_pace <= it <= quickest_pace

// A place on the square floor. The tiny corner is at 0, 0, and the huge one is opposite.
pub data Spot { x: Coordinate, y: Coordinate }
pub Spot is Json

pub const middle = Spot { x: floor_width / 2, y: floor_width / 2 }

// A point that's beyond the floor gives the spot by the nearest wall.
pub fn Spot.nearest(point: Vector) -> Spot {
  Spot {
    x: point.x.round().to_int_clamped(0, floor_width),
    y: point.y.round().to_int_clamped(0, floor_width),
  }
}

pub fn Spot.point(self) -> Vector { Vector(F64(@x), F64(@y)) }

// How far along the slant this is, from the tiny corner.
pub fn Spot.depth(self) -> Int { @x + @y }

// Adds `distance` to both x and y. A spot that meets a wall slides along it instead, until it has
// gone as far along the slant. Returns none if that's beyond the tiny or the huge corner.
pub fn Spot.shifted(self, distance: Shift) -> Spot? {
  claim if result is some(spot) { spot.depth() == @depth() + 2 * distance }

  // It keeps to its line, unless it ends up at a wall.
  claim if result is some(spot) {
    spot.x - spot.y == @x - @y or min(spot.x, spot.y) == 0 or max(spot.x, spot.y) == floor_width
  }

  @at_depth(try Depth.of(@depth() + 2 * distance))
}

// Goes straight along the slant to this depth, and then along any wall that's in the way.
pub fn Spot.at_depth(self, depth: Depth) -> Spot {
  claim result.depth() == depth

  x = (@x + (depth - @depth()) / 2).clamp(max(depth - floor_width, 0), min(depth, floor_width))
  Spot { x, y: depth - x }
}

// This ratio stays close to an exponential, so a stride changes the tempo by about the same
// musical amount anywhere in the room, and it needs only whole numbers.
pub fn Spot.size(self) -> Int {
  claim tiniest <= result <= hugest

  life_size * (4000 + 3 * @depth()) / (10_000 - 3 * @depth())
}

// The nearest depth to where a twin goes at this percentage of the pace, by undoing `size`.
pub fn depth_with_tempo(percent: Int) -> Depth {
  require 100 * life_size / hugest <= percent <= 100 * life_size / tiniest

  divisor = 3 * (percent + 100)
  (100 * 10_000 - 4000 * percent + divisor / 2) / divisor
}

// How long one step of the melody takes here.
pub fn Spot.step_time(self, pace: Pace) -> Micros {
  // No corner is so quick that its notes blur into a buzz, or so slow that the music stalls.
  claim shortest_step <= result <= longest_step

  60 * second / (pace * steps_per_beat) * @size() / life_size
}

// Walking toward the huge corner never makes a twin smaller or quicker.
pub proof fn the_room_slants_one_way(from: Spot, to: Spot, pace: Pace) {
  require from.x + from.y <= to.x + to.y
  claim from.size() <= to.size()
  claim from.step_time(pace) <= to.step_time(pace)

  // Nor is any part of the floor flat.
  claim if from.depth() + floor_width / 100 <= to.depth() {
    from.size() < to.size() and from.step_time(pace) < to.step_time(pace)
  }
}

// The beats a minute, to the nearest one, at which a step takes this long.
pub fn tempo(step_time: Micros) -> Int {
  (60 * second / steps_per_beat + step_time / 2) / step_time
}
