fn finger(x: F64, y: F64, id: Int = 2) -> PointerEvent {
  PointerEvent { client_x: x, client_y: y, id, touch: true }
}

fn mouse(x: F64, y: F64, button: Int = 0) -> PointerEvent {
  PointerEvent { client_x: x, client_y: y, id: 1, button, pressure: 0.5 }
}

fn landed(event: PointerEvent) -> Press {
  var press = Press()
  press.land(event)
  press
}

test "a mouse counts as it goes down, and then drags whichever way it goes" {
  var press = landed(mouse(100.0, 100.0))
  expect press.hold()?.client_x == 100.0
  press.move(mouse(100.0, 200.0))
  expect press.state is :dragging and press.lift() is none
}

test "no other button counts" {
  var press = landed(mouse(100.0, 100.0, button: each(1, 2)))
  expect press.hold() is none and press.lift() is none
}

test "a finger that slips up to 15 px is a tap, which counts once" {
  var press = landed(finger(100.0, 100.0))
  press.move(finger(109.0, 112.0))
  expect press.lift()?.client_x == 100.0
  expect press.hold() is none
}

test "a finger that goes further is a drag or a scroll, and stays one even if it comes back" {
  var press = landed(finger(100.0, 100.0))
  (x, y, is_scroll) = each((116.0, 100.0, false), (88.0, 111.0, false), (112.0, 112.0, true))
  press.move(finger(x, y))
  press.move(finger(100.0, 100.0))
  expect press.is_scrolling() == is_scroll and (press.state is :dragging) != is_scroll
  expect press.lift() is none
}

test "another finger's moves don't end the wait" {
  var press = landed(finger(100.0, 100.0))
  other = finger(300.0, 300.0, id: 3)
  press.move(other)
  expect press.is_waiting_for(finger(100.0, 100.0)) and not press.is_waiting_for(other)
}

test "a press that the browser takes over never counts" {
  var press = landed(finger(100.0, 100.0))
  press.cancel()
  expect press.is_scrolling() and press.hold() is none and press.lift() is none
}

test "in the room, a press stops being a click once it has moved 6 px" {
  expect is_still_a_click(mouse(100.0, 100.0), mouse(104.0, 104.0))
  expect not is_still_a_click(mouse(100.0, 100.0), mouse(100.0, 94.0))
}
