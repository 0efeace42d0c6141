import vectors { vec2 }

const from_top = Throw { stand: 0, angle: 45, strength: 50 }

fn pressed(throw: Throw, point: Vector) -> Throw { dragged(throw, grip_at(throw, point), point) }

test "taking hold of the arrow's tip doesn't change the throw" (throw: Throw) {
  expect pressed(throw, arrow_tip(throw)) == throw
}

test "a press on the planet aims there" {
  expect pressed(from_top, vec2(0.0, -61.0)) == Throw { stand: 0, angle: 0, strength: 40 }
  expect pressed(from_top, vec2(-50.0, -43.0)) == Throw { stand: 0, angle: -45, strength: 100 }
}

test "a press in the sky brings the chemist there, but one on her leaves her in place" {
  expect pressed(from_top, vec2(-100.0, 0.0)) == Throw { ..from_top, stand: 270 }
  expect pressed(from_top, vec2(-10.0, -92.0)) == from_top
}

test "an arrow that's dragged up into the sky stops at the widest angle" {
  expect dragged(from_top, :arrow, vec2(30.0, -120.0)).angle == 80
}

fn reading_once_set(dial: Dial, reading: Int) -> Int {
  dial.reading(dial.set(Shot { throw: from_top, size: 5000 }, reading))
}

expect reading_once_set(:stand, -1) == 359 and reading_once_set(:stand, 360) == 0
expect reading_once_set(:strength, 101) == 100 and reading_once_set(:angle, -81) == -80
expect reading_once_set(:size, 500) == 1000 and reading_once_set(:size, 12_500) == 12_000

test "a dial sets its own number, and leaves the other three" (throw: Throw, dial: Dial) {
  before = Shot { throw, size: 5000 }
  after = dial.set(before, dial.most)
  for other in Dial.all {
    expect other.reading(after) == if other == dial { dial.most } else { other.reading(before) }
  }
}
