fn after(ticks: Int, throw: Throw, spin: F64 = 0.0, drag: Int = 0) -> Flight {
  var flight = Flight(throw, spin)
  for _ in 0..ticks { flight.advance(drag, 1) }
  flight
}

const let_go = Throw { stand: 0, angle: 0, strength: 0 }

expect nearest_spot(Throw { ..let_go, stand: 90 }.hand()) == Spot { x: 93, y: 0 }
expect degrees_of(bearing(-120.0)).is_near(-120.0, 0.001)

test "with nothing in its way, a drop swings to the far side of the planet" {
  lowest = List.filled_by(70, i => after(i * 10, let_go).position.y).max() else 0.0
  expect lowest.is_near(93.0, 0.5)
}

test "a positive angle sends the drop clockwise" {
  expect after(50, Throw { stand: 0, angle: 40, strength: 50 }).position.x > 5.0
  expect after(50, Throw { stand: 90, angle: 40, strength: 50 }).position.y > 5.0
}

test "more drag leaves less speed" {
  speeds = [0, 1, 3, 6].map(drag => after(200, let_go, drag: drag).velocity.length())
  expect speeds[0] > speeds[1] > speeds[2] > speeds[3]
}

test "on a spinning planet, even a drop that's let go misses the center" {
  expect after(280, let_go).position.x.abs() < 0.001
  expect after(280, let_go, spin: 0.001).position.x > 10.0
}

test "spin turns the drop without speeding it up, however long it swings" {
  var flight = Flight(let_go, 0.0028)
  for _ in 0..40_000 {
    flight.advance(0, 1)
    expect flight.position.length() < 94.0
  }
}
