// A line that's being drawn on the floor.
import ../rules/room { Spot }
import ../rules/walk { Walk }

// Shorter moves are a hand's tremor. They'd add length, and so notes, wherever the hand paused.
const shortest_move = 16.0

pub type Stroke { settled: List<Spot>, pub readonly tip: Spot }

pub fn Stroke.new(start: Spot) -> Stroke { Stroke { settled: [start], tip: start } }

pub fn Stroke.extend(edit self, to: Spot) {
  @tip = to
  if @settled[@settled.size - 1].point().distance_to(to.point()) >= shortest_move {
    @settled.push(to)
  }
}

pub fn Stroke.walk(self) -> Walk { Walk.along(@settled + [@tip]) }

test "trembling on the spot doesn't change the walk" {
  (start, end) = (Spot { x: 100, y: 100 }, Spot { x: 900, y: 500 })
  var stroke = Stroke(start)
  for i in 0..200 { stroke.extend(Spot { x: 100 + i % 7, y: 100 - i % 5 }) }

  stroke.extend(end)
  expect stroke.walk() == Walk.along([start, end])
}
