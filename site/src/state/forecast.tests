import ../worlds/charted

test "the forecast is the start of what really happens" (throw: Throw) {
  set_time_limit(120s)
  thirst = charted.recipes[3].level().planet
  forecast = Forecast(thirst, throw)
  var dig = Dig(thirst, throw)
  while dig.trail.size < forecast.trail.size { dig.advance() }
  expect dig.trail == forecast.trail

  dig.finish()
  for i, (_, outlook) in forecast.outlooks {
    if outlook == :doomed { expect dig.treasures[i].fate == :lost }
    if outlook == :cracked { expect dig.treasures[i].fate != :stranded(:sealed) }
    if outlook == :opened {
      expect dig.treasures[i].fate is :recovered(_) | :lost | :stranded(:dry)
    }
  }
}

test "the forecast of a winning throw opens caves, dooms nothing and stops short of the end" {
  thirst = charted.recipes[3].level().planet
  solution = charted.recipes[3].solution
  forecast = Forecast(thirst, solution)
  var dig = Dig(thirst, solution)
  dig.finish()
  expect forecast.outlooks[0].1 == :opened
    and forecast.outlooks.all(((_, outlook)) => outlook != :doomed)
  expect forecast.trail.size < dig.trail.size * 4 / 5
}
