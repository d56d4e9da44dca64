// Where the room's floor and walls fall in the picture.
import ../rules/room { Spot, floor_width, life_size }
import ../rules/vector { Vector }
import ../svg

pub const width = 1000.0
pub const height = 560.0

// Each round gains about a digit, and a spot has only three.
const unprojection_rounds = 8

pub data Corner { foot: Vector, wall_height: F64 }

pub const tiny_corner = Corner { foot: Vector(205.0, 232.0), wall_height: 96.0 }
pub const back_corner = Corner { foot: Vector(790.0, 300.0), wall_height: 258.0 }
pub const huge_corner = Corner { foot: Vector(935.0, 528.0), wall_height: 516.0 }
pub const front_corner = Corner { foot: Vector(45.0, 492.0), wall_height: 300.0 }

pub data Wall { left: Corner, right: Corner }

pub const left_wall = Wall { left: front_corner, right: tiny_corner }
pub const back_wall = Wall { left: tiny_corner, right: back_corner }
pub const right_wall = Wall { left: back_corner, right: huge_corner }

// `along` and `up` are fractions of the wall's length and height.
pub fn Wall.point(self, along: F64, up: F64) -> Vector {
  wall_height = @left.wall_height + (@right.wall_height - @left.wall_height) * along
  @left.foot.toward(@right.foot, along) - Vector(0.0, wall_height * up)
}

// `across` and `forward` are fractions of the floor, from the tiny corner.
pub fn floor_point(across: F64, forward: F64) -> Vector {
  back = tiny_corner.foot.toward(back_corner.foot, across)
  back.toward(front_corner.foot.toward(huge_corner.foot, across), forward)
}

pub fn project(spot: Spot) -> Vector {
  floor_point(F64(spot.x) / F64(floor_width), F64(spot.y) / F64(floor_width))
}

// A `transform` that puts a life-size shape on this spot, at the size that it has there.
pub fn standing_at(spot: Spot) -> Text {
  svg.place(project(spot), scale: F64(spot.size()) / F64(life_size))
}

// The spot that's drawn at this point, or one on the floor's edge if the point is off the floor.
// Left and right mostly settle one fraction, and up and down the other, so it improves each in
// turn.
pub fn spot_under(point: Vector) -> Spot {
  var across = 0.5, forward = 0.5
  for _ in 0..unprojection_rounds {
    across = fraction(point.x, floor_point(0.0, forward).x, floor_point(1.0, forward).x)
    forward = fraction(point.y, floor_point(across, 0.0).y, floor_point(across, 1.0).y)
  }

  Spot.nearest(Vector(across, forward) * F64(floor_width))
}

fn fraction(value: F64, from: F64, to: F64) -> F64 {
  ((value - from) / (to - from)).clamp(0.0, 1.0)
}
