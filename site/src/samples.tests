// Shots, digs and types to draw from, for any test. The helpers for a page are in probes.tests.
import ./rules/dig { Dig, Planet }
import ./rules/flight { Throw }
import ./rules/shots { Shot }
import ./trade/mine { Mine }
import ./worlds/atlas

// A drop's size, in 500s.
pub type Steps = Int where 2 <= it <= 24

pub type ChartedIndex = Int where 0 <= it < 8

pub fn shot(stand: Int, angle: Int, strength: Int, size: Int) -> Shot {
  Shot { throw: Throw { stand, angle, strength }, size }
}

pub fn finished(planet: Planet, throw: Throw) -> Dig {
  var dig = Dig(planet, throw)
  dig.finish()
  dig
}

// Pebble, dug to the end by the throw that the page opens with.
pub fn first_dig() -> Dig {
  finished(atlas.level(1).planet, Throw { stand: 0, angle: 45, strength: 50 })
}

// Expedition 9's first planet, which has an ammonite and two pearls, after these drops.
pub fn dizzy_button(drops: [Shot]) -> Mine {
  var mine = Mine(atlas.level(9))
  for drop in drops { mine.work(drop) }
  mine
}

// There, the first of these dissolves two treasures and leaves 80 coins, and the second then
// dissolves the third and empties the purse.
pub const costly_shot = shot(100, 50, 70, 12_000)
pub const ruinous_shot = shot(240, -80, 80, 8000)
