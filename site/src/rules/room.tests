const tiny_corner = Spot { x: 0, y: 0 }
const huge_corner = Spot { x: 1000, y: 1000 }

test "one corner is tiny and quick, and the other is huge and slow" {
  spots = [tiny_corner, middle, huge_corner]
  expect spots.map(spot => spot.size()) == [400, 1000, 2500]
  expect spots.map(spot => spot.step_time(120)) == [100_000, 250_000, 625_000]
  expect spots.map(spot => tempo(spot.step_time(120))) == [300, 120, 48]
}

test "the middle and the other two corners keep the room's pace" (pace: Pace) {
  spot = each(middle, Spot { x: 1000, y: 0 }, Spot { x: 0, y: 1000 })
  expect tempo(spot.step_time(pace)) == pace
}

expect Spot.nearest(Vector(-40.0, 1200.0)) == Spot { x: 0, y: 1000 }
expect Spot.nearest(Vector(10.4, 10.6)) == Spot { x: 10, y: 11 }

test "a shifted spot slides along the wall that it meets, as far as the corner" {
  (from, distance, to) = each(
    ((300, 700), 55, (355, 755)),
    ((300, 980), 55, (390, 1000)),
    ((980, 300), 55, (1000, 390)),
    ((20, 700), -55, (0, 610)),
    ((700, 20), -55, (610, 0)),
    ((110, 0), -55, (0, 0)),
    ((890, 1000), 55, (1000, 1000)),
  )
  expect Spot { x: from.0, y: from.1 }.shifted(distance) == Spot { x: to.0, y: to.1 }
}

expect Spot { x: 109, y: 0 }.shifted(-55) is none
expect Spot { x: 891, y: 1000 }.shifted(55) is none
