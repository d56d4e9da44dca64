// A point or a direction in a plane, with y pointing down.
pub data Vector { x: F64, y: F64 }
pub Vector is vector

pub fn Vector.new(x: F64, y: F64) -> Vector { Vector { x, y } }

pub fn Vector.distance_to(self, other: Vector) -> F64 { (other.x - @x).hypot(other.y - @y) }

// The point that's this fraction of the way to `other`.
pub fn Vector.toward(self, other: Vector, fraction: F64) -> Vector {
  self + (other - self) * fraction
}
