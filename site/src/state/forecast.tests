import ../rules/grid { Spot }
import ../samples { ChartedIndex, Steps, finished }
import ../worlds/charted

test "the forecast is the start of what really happens" (throw: Throw) {
  set_time_limit(120s)
  expect_true_forecast(charted.recipes[3].level().planet, throw)
}

// Few random throws come near a cave, and these all do.
test "so is that of a throw that nearly wins, on any charted planet" (
  index: ChartedIndex,
  miss: i8,
) {
  set_time_limit(120s)
  recipe = charted.recipes[index]
  stand = (recipe.solution.stand + miss % 16).floor_mod(360)
  expect_true_forecast(recipe.level().planet, Throw { ..recipe.solution, stand })
}

test "so is that of a drop of any size" (index: ChartedIndex, steps: Steps) {
  set_time_limit(120s)
  recipe = charted.recipes[index]
  expect_true_forecast(recipe.level().planet_for(500 * steps), recipe.solution)
}

// This walks out from the cave, where the forecast lets the water in.
fn is_joined_to_water(start: Spot, ground: Ground) -> Bool {
  var seen = Set.of([start]), waiting: List<Spot> = [start]
  while waiting.pop() is some(spot) {
    if ground.at(spot) == :water { return true }
    for other in spot.neighbors() {
      if ground.at(other) is :hollow | :water and not seen.has(other) {
        seen.add(other)
        waiting.push(other)
      }
    }
  }

  false
}

fn expect_true_forecast(planet: Planet, throw: Throw) {
  forecast = Forecast(planet, throw)
  var dig = Dig(planet, throw)
  while dig.trail.size < forecast.trail.size { dig.advance() }
  expect dig.trail == forecast.trail
  expect dig.drop.units <= planet.units / 5 or dig.trail.size == 2400
  expect dig.phase == :falling

  // It keeps back nothing that has happened by then, and judges the tunnels as if they were
  // flooded.
  drowned = Ground(spot => match dig.ground.at(spot) {
    :hollow | :water => :water
    :sky => :sky
    else => :chalk
  })

  for i, (_, outlook) in forecast.outlooks {
    treasure = dig.treasures[i]
    is_lost = treasure.fate == :lost
    expect (outlook == :doomed) == is_lost
    expect (outlook == :unreached) == not (is_lost or treasure.is_cave_open(dig.ground))
    expect (outlook is :opened | :dry)
      == (not is_lost and passage.find(drowned, treasure.disc()) is not none)
    if outlook is :opened | :dry {
      expect (outlook == :opened) == is_joined_to_water(treasure.home, dig.ground)
    }
  }

  dig.finish()
  for i, (_, outlook) in forecast.outlooks {
    if outlook == :doomed { expect dig.treasures[i].fate == :lost }
    if outlook == :cracked { expect dig.treasures[i].fate != :stranded(:sealed) }
    if outlook == :opened { expect dig.treasures[i].fate is :recovered(_) | :lost }
    if outlook == :dry {
      expect dig.treasures[i].fate is :recovered(_) | :lost | :stranded(:dry)
    }
  }
}

test "the forecast of a winning throw opens caves, dooms nothing and stops short of the end" {
  thirst = charted.recipes[3].level().planet
  solution = charted.recipes[3].solution
  forecast = Forecast(thirst, solution)
  dig = finished(thirst, solution)
  expect forecast.outlooks[0].1 == :opened
    and forecast.outlooks.all(((_, outlook)) => outlook != :doomed)
  expect forecast.trail.size < dig.trail.size * 4 / 5
}
