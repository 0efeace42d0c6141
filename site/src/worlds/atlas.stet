// Every planet has a number. The charted ones come first, and the rest are invented.
import ./burial
import ./charted
import ./recipe { Level }
import ./uncharted

pub const last_number = 99_999
pub type PlanetNumber = Int where 1 <= it <= last_number

pub fn is_charted(number: PlanetNumber) -> Bool { number <= charted.recipes.size }

pub fn level(number: PlanetNumber) -> Level {
  // The throw that the hints give recovers every treasure.
  claim burial.is_won_by(result.planet, result.recipe.solution)

  if is_charted(number) { charted.recipes[number - 1].level() } else { uncharted.level(number) }
}

pub fn after(number: PlanetNumber) -> PlanetNumber { number % last_number + 1 }

pub fn random_uncharted() -> PlanetNumber {
  last_number - Random.below(last_number - charted.recipes.size)
}
