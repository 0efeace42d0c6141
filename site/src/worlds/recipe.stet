// A planet's description, and the level that's made from it.
import ../rules/dig { Planet }
import ../rules/drop { Units }
import ../rules/flight { Throw }
import ../rules/treasure { Kind }
import ./burial { is_solved_by, is_won_by }
import ./geology { Geology }

pub data Recipe {
  name: Text,
  blurb: Text,
  // The hue of the turf and the air.
  hue: Int,
  geology: Geology,
  spin: F64,
  units: Units,
  // The drop narrows as it goes, so these are listed from the widest to the narrowest.
  treasures: List<Kind>,
  solution: Throw,
}

pub data Level { recipe: Recipe, planet: Planet }

pub fn Recipe.level(self) -> Level {
  barren = Planet { ground: @geology.ground(), treasures: [], units: @units, spin: @spin }
  Level { recipe: self, planet: burial.bury(barren, @solution, @treasures, @geology.seed) }
}

// What a drop of this size meets in free play.
pub fn Level.planet_for(self, size: Units) -> Planet {
  // With the planet's own size, which a link that has none gives, it's the planet as it was made.
  claim result.units == size and if size == @planet.units { identical(result, @planet) }

  Planet { ..@planet, units: size }
}

// The size to go with the hinted throw, which was found for the planet's own.
pub fn Level.winning_size(self, chosen: Units) -> Units {
  // Choosing a size never spoils the hints, and the hints overrule only a size that would.
  claim if is_won_by(@planet, @recipe.solution) { is_won_by(@planet_for(result), @recipe.solution) }
  claim result
    == if is_won_by(@planet_for(chosen), @recipe.solution) { chosen } else { @planet.units }

  if is_solved_by(@planet_for(chosen), @recipe.solution) { chosen } else { @planet.units }
}
