// What hints tell of a planet's winning shot, and what they do to the dials.
import ../rules/shots { Shot }
import ../worlds/recipe { Level }
import ./aim { Dial }

// Each hint tells one of these. The size needs none, since a planet starts at its own.
const in_order: List<Dial> = [:stand, :angle, :strength]
pub const most = in_order.size

pub fn winning_shot(level: Level) -> Shot {
  Shot { throw: level.recipe.solution, size: level.planet.units }
}

pub fn told(count: Size) -> List<Dial> { in_order[..count] }

// Sets every dial that has been told. All the hints together have to win, so the last also gives up
// a size that wouldn't.
pub fn followed(shot: Shot, level: Level, count: Size) -> Shot {
  winner = winning_shot(level)
  var hinted = copy shot
  for dial in told(count) { hinted = dial.set(hinted, dial.reading(winner)) }
  if count == most and shot.size != winner.size { hinted.size = level.winning_size(shot.size) }
  hinted
}
