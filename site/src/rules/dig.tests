import ../samples { finished }
import ./flight { center_of, planet_radius }
import ./treasure { Fate, Kind }

const let_go = Throw { stand: 0, angle: 0, strength: 0 }

// A ball of one rock that doesn't spin, so a drop that's let go falls straight down x = 0.
fn ball(
  rock: Cell,
  treasures: [Treasure] = [],
  has_spring: Bool = true,
  units: Units = 3000,
) -> Planet {
  ground = Ground(spot => {
    if center_of(spot).length() > planet_radius { return :sky }
    if treasures.any(treasure => treasure.cave().covers(spot)) { return :hollow }
    if has_spring and spot.y == -80 and spot.x.abs() < 8 { :water } else { rock }
  })

  Planet { ground, treasures, units, spin: 0.0 }
}

fn at(kind: Kind, x: Int, y: Int) -> Treasure { Treasure { kind, home: Spot { x, y } } }

fn fates(dig: Dig) -> List<Fate> { dig.treasures.map(treasure => treasure.fate) }

test "each treasure meets the fate that its place deserves" {
  // The drop starts 7 cells wide.
  treasures = [at(:pearl, 7, -68), at(:pearl, 0, -50), at(:pearl, 40, 0), at(:crown, -10, -25)]
  dig = finished(ball(:chalk, treasures: treasures), let_go)
  expect fates(dig)[0] is :recovered(_)
  expect fates(dig)[1..] == [Fate.lost, :stranded(:sealed), :stranded(:narrow)]
  expect dig.recovered_count() == 1
}

test "without groundwater, nothing floats" {
  dig = finished(ball(:chalk, treasures: [at(:pearl, 7, -68)], has_spring: false), let_go)
  expect fates(dig) == [Fate.stranded(:dry)]
}

test "chalk slows the drop least, and iron most" {
  speeds = [Cell.chalk, :clay, :iron].map(rock => {
    var dig = Dig(ball(rock, units: 30_000), let_go)
    while dig.drop.spot.y < 0 { dig.advance() }
    dig.flight.velocity.length()
  })

  expect speeds[0] > speeds[1] + 0.01 and speeds[1] > speeds[2] + 0.01
}

test "a drop that's stuck swinging in its own shaft boils away" {
  dig = finished(ball(:chalk), let_go)
  expect dig.drop.wasted > 1000
  expect dig.drop.wasted + dig.drop.dissolved.chalk == 3000
}

test "watching a dig ends the same way as skipping it" {
  throw = each(let_go, Throw { stand: 350, angle: 15, strength: 60 })
  planet = ball(:clay, treasures: [at(:pearl, 7, -68), at(:ruby, 20, 30)])
  var watched = Dig(planet, throw)
  while watched.phase != :over { watched.advance() }
  skipped = finished(planet, throw)
  expect watched.ground == skipped.ground and watched.drop == skipped.drop
  expect watched.treasures == skipped.treasures
}

test "boiling starts after 600 ticks in a row without rock, and takes 25 units a tick" {
  var dig = Dig(ball(:chalk), let_go), ticks_without_rock = 0, longest_lull_survived = 0
  while dig.phase == :falling {
    before = copy dig.drop
    expect dig.is_boiling() == (ticks_without_rock >= 600)
    dig.advance()
    if dig.drop.dissolved != before.dissolved {
      longest_lull_survived = max(longest_lull_survived, ticks_without_rock)
      ticks_without_rock = 0
    } else {
      ticks_without_rock += 1
      boiled = if ticks_without_rock > 600 { min(25, before.units) } else { 0 }
      expect dig.drop.units == before.units - boiled
    }
  }

  // This dig has both a lull that rock ends, and one that boiling does.
  expect longest_lull_survived > 50 and ticks_without_rock > 600
}

test "a drop that never runs out of chalk spends every last unit on it" {
  units = each(1, 4, 39, 40, 41, 300)
  dig = finished(ball(:chalk, units: units), let_go)
  expect dig.drop.dissolved.chalk == units and dig.drop.wasted == 0
}

test "two treasures that share a shaft don't block each other" {
  dig = finished(ball(:chalk, treasures: [at(:pearl, 7, -68), at(:pearl, -7, -68)]), let_go)
  expect dig.recovered_count() == 2
}
