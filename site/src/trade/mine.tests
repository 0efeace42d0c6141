import ../rules/drop { Tally }
import ../rules/flight { Throw }
import ../rules/grid
import ../rules/ground { rocks }
import ../samples { Steps, dizzy_button, shot }
import ../worlds/atlas { PlanetNumber }

fn standings(mine: Mine) -> List<Standing> { mine.lots.map(lot => lot.standing) }

test "a small drop lets water into the last one's tunnel, and a stranded pearl rises" {
  var mine = dizzy_button([shot(330, -70, 40, 5000)])
  expect standings(mine) == [Standing.buried, :buried, :buried]
  expect mine.played(shot(190, 20, 0, 1000)).drop.dissolved
    == Tally { chalk: 169, clay: 213, iron: 81 }
  mine.work(shot(190, 20, 0, 1000))
  expect standings(mine) == [Standing.buried, :buried, :sold]
  expect (mine.spending(), mine.sales()) == (60, 40)
}

test "a drop through the places where all three lay hits only the one that's still there" {
  var mine = dizzy_button([shot(240, -80, 80, 5000)])
  later = shot(20, 30, 70, 5000)
  trail = mine.played(later).trail
  expect mine.lots.all(lot => trail.any(mark => {
    lot.treasure()
      .disc()
      .touches(grid.Disc { center: flight.nearest_spot(mark.position), reach: mark.reach })
  }))

  mine.work(later)
  expect standings(mine) == [Standing.lost, :sold, :sold]
  expect mine.sales() == 80 and not mine.has_treasure()
}

test "every uncharted planet's treasures have a price" (number: PlanetNumber) {
  set_time_limit(120s)
  expect Mine(atlas.level(max(number, 9))).has_treasure()
}

test "a mine that's saved and read back between drops digs as one that isn't" (
  throws: [(Throw, Steps); 3],
) {
  set_time_limit(120s)
  var mine = dizzy_button([]), saved = json.encode(mine)
  for (throw, steps) in throws {
    next = Shot { throw, size: 500 * steps }
    var reloaded = json.decode<Mine>(saved)
    eaten = rocks.map(rock => reloaded.played(next).drop.dissolved.of(rock))
    rock_before = rocks.map(rock => mine.ground.count(rock))
    mine.work(next)
    reloaded.work(next)
    saved = json.encode(reloaded)
    expect reloaded.ground.differences_from(mine.ground) == [] and reloaded.lots == mine.lots
    for i, rock in rocks { expect mine.ground.count(rock) == rock_before[i] - eaten[i] }
  }
}
