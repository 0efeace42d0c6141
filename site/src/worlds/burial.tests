import ./geology { Geology, Spring }

const solution = Throw { stand: 0, angle: 50, strength: 50 }

fn barren(springs: List<Spring>, units: Int) -> Planet {
  ground = Geology { seed: 1, layers: [], springs }.ground()
  Planet { ground, treasures: [], units, spin: 0.0 }
}

const spring = Spring { bearing: 0.0, span: 80.0, radius: 70.0 }

test "the chosen throw recovers every treasure, and a throw that misses them doesn't" {
  planet = bury(barren([spring], 5000), solution, [:ruby, :pearl], 1)
  expect planet.treasures.map(treasure => treasure.kind) == [Kind.ruby, :pearl]
  expect is_solved_by(planet, solution)
  expect not is_solved_by(planet, Throw { stand: 0, angle: 0, strength: 0 })
}

test "a treasure that's wider than the drop is left out" {
  planet = bury(barren([spring], 3000), solution, [:crown, :pearl], 1)
  expect planet.treasures.map(treasure => treasure.kind) == [Kind.pearl]
}

test "nothing is buried in a planet that has no water" {
  expect bury(barren([], 3000), solution, [:pearl], 1).treasures.is_empty()
}
