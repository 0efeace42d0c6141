// How a planet, a throw and an expedition are written in the page's address. Anyone can edit an
// address, so whatever can't be read is ignored.
import ../rules/flight { Angle, Stand, Strength, Throw }
import ../trade/expedition { ExpeditionNumber }
import ../worlds/atlas { PlanetNumber }

pub fn read_planet(text: Str?) -> PlanetNumber? { PlanetNumber.of(try (try text).to_int()) }

pub fn write_throw(throw: Throw) -> Text { "{throw.stand}_{throw.angle}_{throw.strength}" }

pub fn query(planet: PlanetNumber, throw: Throw) -> Href {
  "?planet={planet}&throw={write_throw(throw)}"
}

pub fn read_expedition(text: Str?) -> ExpeditionNumber? {
  ExpeditionNumber.of(try (try text).to_int())
}

pub fn expedition_query(number: ExpeditionNumber) -> Href { "?expedition={number}" }

// Whatever is written in a link is read back as it was.
pub proof fn links_read_back(planet: PlanetNumber, throw: Throw, expedition: ExpeditionNumber) {
  claim read_planet("{planet}") == planet
  claim read_throw(write_throw(throw)) == throw
  claim read_expedition("{expedition}") == expedition
}

pub fn read_throw(text: Str?) -> Throw? {
  [stand, angle, strength] = (try text).split('_').list() else return none
  Throw {
    stand: try Stand.of(try stand.to_int()),
    angle: try Angle.of(try angle.to_int()),
    strength: try Strength.of(try strength.to_int()),
  }
}
