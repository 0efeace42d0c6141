import ../rules/dig { Dig, Planet }
import ../rules/flight { nearest_spot }
import ./burial

test "each charted planet has all of its treasures, and a throw that recovers them" {
  recipe = recipes[each(0..8)]
  planet = recipe.level().planet
  expect planet.treasures.map(treasure => treasure.kind) == recipe.treasures
  expect burial.is_solved_by(planet, recipe.solution)
}

expect recipes.size == 8

test "the drop's cell keeps up with its flight, so it's drawn where it eats" (throw: Throw) {
  set_time_limit(120s)
  recipe = recipes[4]
  var dig = Dig(
    Planet {
      ground: recipe.geology.ground(),
      treasures: [],
      units: recipe.units,
      spin: recipe.spin,
    },
    throw,
  )
  while dig.phase == :falling {
    expect dig.drop.spot == nearest_spot(dig.flight.position)
    dig.fall()
  }
}
