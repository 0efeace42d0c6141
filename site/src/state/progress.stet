// The player's best haul from each planet, which is kept between visits.
import json { Json }

pub data Progress { best: Map<Int, Size> = Map() }
pub Progress is Json

pub fn Progress.best_on(self, planet: Int) -> Size { @best.get(planet) else 0 }

pub fn Progress.record(edit self, planet: Int, recovered: Size) {
  claim @best_on(planet) == max(old @best_on(planet), recovered)

  // Playing one planet, however badly, never costs the player a record.
  claim every other: Int { @best_on(other) >= old @best_on(other) }

  // Nor does it earn one anywhere else.
  claim every other: Int { other == planet or @best.get(other) == old @best.get(other) }

  if recovered > @best_on(planet) { @best[planet] = recovered }
}
