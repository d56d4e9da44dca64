import ./rules/vector { Vector }

// The `points` attribute of a polyline or a polygon.
pub fn points(corners: [Vector]) -> Text {
  corners.map(corner => "{corner.x.round_to(1)},{corner.y.round_to(1)}").join(" ")
}

// A `transform` attribute that puts a shape's origin at a point.
pub fn place(at: Vector, scale: F64 = 1.0) -> Text {
  "translate({at.x.round_to(1)} {at.y.round_to(1)}) scale({scale.round_to(3)})"
}

// The outline of a star that's 20 wide, round the origin.
pub const star = "0,-10 2.9,-4 9.5,-3.1 4.8,1.5 5.9,8.1 0,5 -5.9,8.1 -4.8,1.5 -9.5,-3.1 -2.9,-4"
