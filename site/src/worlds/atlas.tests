import ./burial

test "every planet has treasures in sealed caves, and a throw that recovers them all" (
  number: PlanetNumber,
) {
  set_time_limit(120s)
  found = level(number)
  expect found.planet.treasures.size >= 2
  expect not found.planet.treasures.any(treasure => treasure.is_cave_open(found.planet.ground))
  expect burial.is_solved_by(found.planet, found.recipe.solution)
}

test "a number always gives the same planet, and the next gives another" {
  expect level(9) == level(9)
  expect level(9).planet.ground != level(10).planet.ground
}

expect after(8) == 9 and after(last_number) == 1
expect is_charted(8) and not is_charted(9)
