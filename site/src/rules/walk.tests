import ./fixtures { Scribble }

fn spot(x: room.Coordinate, y: room.Coordinate) -> Spot { Spot { x, y } }

test "a walk doesn't depend on how fast it was drawn" {
  dawdled = [spot(0, 0), spot(1, 0), spot(1, 0), spot(7, 0), spot(480, 0), spot(480, 480)]
  walk = Walk.along(dawdled)
  expect walk == Walk.along([spot(0, 0), spot(480, 0), spot(480, 480)])
  expect walk.spots[1] == spot(20, 0)
  expect walk.spot_at(0.5) == spot(480, 0)
  expect walk.spot_at(0.8) == spot(480, 288)
}

test "a walk begins and ends where its line does" (first: Spot, rest: List<Spot>) {
  line = [first] + rest
  walk = Walk.along(line)
  expect walk.spot_at(0.0) == first
  expect walk.spot_at(1.0) == line.last()
}

test "standing still keeps a steady tempo" {
  expect Walk.along([spot(500, 500)]).tempo_curve(8, 120) == List.filled(8, 250_000)
}

test "walking to the huge corner slows every step, and walking back quickens it" {
  walk = Walk.along([spot(100, 100), spot(900, 900)])
  curve = walk.tempo_curve(8, 120)

  // The first step is taken at 150, 150, where the size is 4900 / 9100.
  expect curve == [134_500, 161_750, 193_000, 229_250, 272_250, 323_750, 386_250, 464_250]
  expect walk.reversed().tempo_curve(8, 120) == curve.reversed()
}

test "a shifted walk stays in the room" {
  walk = Walk.along([spot(20, 500), spot(980, 500)]).shifted(60) else panic("it has room")
  expect (walk.spot_at(0.0), walk.spot_at(1.0)) == (spot(80, 560), spot(1000, 600))
}

// Here each step's middle is halfway between two spots, so that rounding has ties to break.
test "walking straight across the slant keeps a steady tempo" {
  for depth in 0..=room.floor_width {
    spots = List.filled_by(49, i => spot(depth * i / 48, depth - depth * i / 48))
    expect Walk { spots }.tempo_curve(48, 120) == List.filled(48, spot(0, depth).step_time(120))
  }
}

test "a line across the slant gives a walk that strays from it only by rounding" {
  for depth in 0..=room.floor_width {
    walk = Walk.along([spot(0, depth), spot(depth, 0)])
    expect walk.spots.all(it => (it.depth() - depth).abs() <= 1)
  }
}

test "a step is timed where the twin is drawn" (scribble: Scribble, step_count: StepCount) {
  walk = scribble.walk()
  for step in 0..step_count {
    drawn = walk.spot_at((F64(step) + 0.5) / F64(step_count))
    timed = walk.mid_step(step, step_count)
    expect (drawn.x - timed.x).abs() <= 1 and (drawn.y - timed.y).abs() <= 1
  }
}
