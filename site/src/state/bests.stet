// Free play's best hauls, which the browser keeps for all of its tabs.
import storage
import ../worlds/atlas { PlanetNumber }
import ./progress { Progress }

live progress = storage.slot("progress", Progress {})

pub fn on_planet(planet: PlanetNumber) -> Size { @progress.value.best_on(planet) }

// An uncharted planet is seldom met twice, so it has no record.
pub fn record(planet: PlanetNumber, recovered: Size) {
  if atlas.is_charted(planet) { @progress.change(it => it.record(planet, recovered)) }
}
