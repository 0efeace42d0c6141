// The start of a throw, played in advance so that the player can aim. The rest is left to guess.
import ../rules/dig { Dig, Mark, Planet }
import ../rules/flight { Throw }
import ../rules/ground { Ground }
import ../rules/passage
import ../rules/treasure { Treasure }

const most_ticks = 2400

// A cave is `cracked` if the way out of it is still too narrow for its treasure, and `dry` if
// that's wide enough but joins it to no water.
pub type Outlook = unreached | cracked | dry | opened | doomed

pub data Forecast { trail: List<Mark>, outlooks: List<(Treasure, Outlook)> }

// The forecast runs until the drop is down to a fifth of its units.
pub fn Forecast.new(planet: Planet, throw: Throw) -> Forecast {
  var dig = Dig(planet, throw)
  while dig.phase == :falling
      and dig.drop.units > planet.units / 5
      and dig.trail.size < most_ticks {
    dig.fall()
  }

  var settled = copy dig.ground
  while settled.seep() {}

  // To judge the width of a tunnel that's dry, suppose that it will flood.
  flooded =
    Ground(spot => if dig.ground.at(spot) == :hollow { :water } else { dig.ground.at(spot) })
  Forecast {
    trail: dig.trail,
    outlooks: dig.treasures.map(treasure => (treasure, outlook_for(treasure, settled, flooded))),
  }
}

fn outlook_for(treasure: Treasure, settled: Ground, flooded: Ground) -> Outlook {
  if treasure.fate == :lost { return :doomed }
  if not treasure.is_cave_open(flooded) { return :unreached }
  if passage.find(flooded, treasure.disc()) is none { return :cracked }
  if settled.at(treasure.home) == :water { :opened } else { :dry }
}
