test "pointing at where a spot is drawn gives that spot" (spot: Spot) {
  expect spot_under(project(spot)) == spot
}

test "a point beyond a corner gives that corner" {
  expect spot_under(Vector(-5000.0, -5000.0)) == Spot { x: 0, y: 0 }
  expect spot_under(Vector(width, height)) == Spot { x: 1000, y: 1000 }
}
