// The start of a throw, played in advance so that the player can aim. The rest is left to guess.
import ../rules/dig { Dig, Mark, Planet }
import ../rules/flight { Throw }
import ../rules/ground { Ground }
import ../rules/passage
import ../rules/treasure { Treasure }

const most_ticks = 2400

// A cave is `cracked` if the way out of it is still too narrow for its treasure.
pub type Outlook = unreached | cracked | opened | doomed

pub data Forecast { trail: List<Mark>, outlooks: List<(Treasure, Outlook)> }

// The forecast runs until the drop is down to a fifth of its units.
pub fn Forecast.new(planet: Planet, throw: Throw) -> Forecast {
  var dig = Dig(planet, throw)
  while dig.phase == :falling
      and dig.drop.units > planet.units / 5
      and dig.trail.size < most_ticks {
    dig.fall()
  }

  // Only the width of the tunnels is in question here, so suppose that they'll all flood.
  flooded =
    Ground(spot => if dig.ground.at(spot) == :hollow { :water } else { dig.ground.at(spot) })
  Forecast {
    trail: dig.trail,
    outlooks: dig.treasures.map(treasure => (treasure, outlook_for(treasure, flooded))),
  }
}

fn outlook_for(treasure: Treasure, flooded: Ground) -> Outlook {
  if treasure.fate == :lost { return :doomed }
  if not treasure.is_cave_open(flooded) { return :unreached }
  if passage.find(flooded, treasure.disc()) is none { :cracked } else { :opened }
}
