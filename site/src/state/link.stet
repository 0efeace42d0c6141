// How a planet, a throw, a size and an expedition are written in the page's address. Anyone can
// edit an address, so whatever can't be read is ignored.
import ../rules/flight { Angle, Stand, Strength, Throw }
import ../rules/shots { DropSize, Shot }
import ../trade/expedition { ExpeditionNumber }
import ../worlds/atlas { PlanetNumber }

pub fn read_planet(text: Str?) -> PlanetNumber? { PlanetNumber.of(try (try text).to_int()) }

pub fn write_throw(throw: Throw) -> Text { "{throw.stand}_{throw.angle}_{throw.strength}" }

pub fn read_size(text: Str?) -> DropSize? { DropSize.of(try (try text).to_int()) }

// A link leaves out the planet's own size, as all links did before a size could be chosen.
pub fn write_size(size: Int, own_size: Int) -> Text? {
  claim (result is none) == (size == own_size)

  if size == own_size { none } else { "{size}" }
}

pub fn query(planet: PlanetNumber, shot: Shot, own_size: Int) -> Href {
  Shot { throw, size } = shot
  written = write_size(size, own_size) else return "?planet={planet}&throw={write_throw(throw)}"
  "?planet={planet}&throw={write_throw(throw)}&size={written}"
}

pub fn read_expedition(text: Str?) -> ExpeditionNumber? {
  ExpeditionNumber.of(try (try text).to_int())
}

pub fn expedition_query(number: ExpeditionNumber) -> Href { "?expedition={number}" }

// Whatever is written in a link is read back as it was.
pub proof fn links_read_back(planet: PlanetNumber, throw: Throw, expedition: ExpeditionNumber) {
  claim read_planet("{planet}") == planet
  claim read_throw(write_throw(throw)) == throw
  claim read_expedition("{expedition}") == expedition
}

// So is a size, and one that's left out is read as the planet's own.
pub proof fn sizes_read_back(size: DropSize, own_size: Int) {
  claim (read_size(write_size(size, own_size)) else own_size) == size
}

pub fn read_throw(text: Str?) -> Throw? {
  [stand, angle, strength] = (try text).split('_').list() else return none
  Throw {
    stand: try Stand.of(try stand.to_int()),
    angle: try Angle.of(try angle.to_int()),
    strength: try Strength.of(try strength.to_int()),
  }
}
