// The start of a throw, played in advance so that the player can aim. The rest is left to guess.
import ../rules/dig { Dig, Mark, Planet }
import ../rules/flight { Throw }

const most_ticks = 2400

pub type Outlook = unreached | opened | doomed

// There's an outlook for each of the planet's treasures.
pub data Forecast { trail: List<Mark>, outlooks: List<Outlook> }

// The forecast runs until the drop is down to a fifth of its units.
pub fn Forecast.new(planet: Planet, throw: Throw) -> Forecast {
  var dig = Dig(planet, throw)
  while dig.phase == :falling
      and dig.drop.units > planet.units / 5
      and dig.trail.size < most_ticks {
    dig.fall()
  }

  outlooks = dig.treasures.map(treasure => {
    if treasure.fate == :lost { return Outlook.doomed }
    if treasure.is_cave_open(dig.ground) { :opened } else { :unreached }
  })

  Forecast { trail: dig.trail, outlooks }
}
