import ../worlds/charted

test "the forecast is the start of what really happens" (throw: Throw) {
  set_time_limit(120s)
  planet = onion
  forecast = Forecast(planet, throw)
  var dig = Dig(planet, throw)
  while dig.trail.size < forecast.trail.size { dig.advance() }
  expect dig.trail == forecast.trail

  dig.finish()
  for i, outlook in forecast.outlooks {
    if outlook == :doomed { expect dig.treasures[i].fate == :lost }
    if outlook == :opened { expect dig.treasures[i].fate != :stranded(:sealed) }
  }
}

const onion: Planet = charted.recipes[7].level().planet

test "the forecast of a winning throw opens caves, dooms nothing and stops short of the end" {
  solution = charted.recipes[7].solution
  forecast = Forecast(onion, solution)
  var dig = Dig(onion, solution)
  dig.finish()
  expect forecast.outlooks[0] == :opened and not forecast.outlooks.has(:doomed)
  expect forecast.trail.size < dig.trail.size * 3 / 4
}
