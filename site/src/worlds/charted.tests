import ./burial

test "each charted planet has all of its treasures, and a throw that recovers them" {
  recipe = recipes[each(0..8)]
  planet = recipe.level().planet
  expect planet.treasures.map(treasure => treasure.kind) == recipe.treasures
  expect burial.is_solved_by(planet, recipe.solution)
}

expect recipes.size == 8
