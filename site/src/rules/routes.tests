import random

fn curve(route: Route, name: Name) -> List<Int> { route.walk(name).tempo_curve(48, 120) }

test "each route does what its label says, in every lane" (name: Name) {
  quickening = curve(:speed_up, name)
  slowing = curve(:slow_down, name)
  for i in 1..48 {
    expect quickening[i] < quickening[i - 1] and slowing[i] > slowing[i - 1]
  }

  expect curve(:stand_still, name) == List.filled(48, 250_000)
}

test "two twins who stand still don't stand in the same place" (one: Name, other: Name) {
  expect (Route.stand_still.walk(one) == Route.stand_still.walk(other)) == (one == other)
}

test "each wander is different" {
  var rng = random.new(1)
  first = wander(edit rng)
  expect wander(edit rng) != first
}

test "Ada and Eve stay in step when they both sway" {
  expect curve(:sway, :ada) == curve(:sway, :eve)
}

test "a route has the same tempo curve for every twin" (route: Route, one: Name, other: Name) {
  expect curve(route, one) == curve(route, other)
}
