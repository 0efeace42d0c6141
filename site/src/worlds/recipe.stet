// A planet's description, and the level that's made from it.
import ../rules/dig { Planet }
import ../rules/drop { Units }
import ../rules/flight { Throw }
import ../rules/treasure { Kind }
import ./burial
import ./geology { Geology }

pub data Recipe {
  name: Text,
  blurb: Text,
  // The hue of the turf and the air.
  hue: Int,
  geology: Geology,
  spin: F64,
  units: Units,
  // The drop narrows as it goes, so these are listed from the widest to the narrowest.
  treasures: List<Kind>,
  solution: Throw,
}

pub data Level { recipe: Recipe, planet: Planet }

pub fn Recipe.level(self) -> Level {
  barren = Planet { ground: @geology.ground(), treasures: [], units: @units, spin: @spin }
  Level { recipe: self, planet: burial.bury(barren, @solution, @treasures, @geology.seed) }
}
