// Free play: the planet that's chosen, its dials and its hints, and the address that names them.
import router
import ../rules/dig { Planet }
import ../rules/flight { first_throw }
import ../rules/shots { DropSize, Shot }
import ../worlds/atlas { PlanetNumber }
import ./hints
import ./link
import ./sound
import ./watch

// If the address changes much more often than this, the router holds changes back, even a new step.
// A quick Back would then skip a planet.
const address_pause = 400ms

pub var number: PlanetNumber = planet_in_address()
pub live level = atlas.level(@number)
live own_size: DropSize = @level.planet.units

// Each planet's dials, which stay as they were left until the page is reloaded.
var dials = dials_in_address()

pub live shot = @dials.get(@number) else Shot { throw: first_throw, size: @own_size }
live size = @shot.size
pub live planet: Planet = @level.planet_for(@size)

pub var hints_taken: Size = 0

// A finished dig is cleared away.
pub fn aim(new_shot: Shot) {
  watch.clear()
  @dials[@number] = new_shot
  update_address()
}

pub fn take_hint() {
  @hints_taken = min(@hints_taken + 1, hints.most)
  aim(hints.followed(@shot, @level, @hints_taken))
}

pub fn throw() {
  watch.start(@number, @planet, @shot.throw)
  sound.whoosh()
}

// Opens a planet for aiming, with the dials that it was left with.
pub fn open(planet: PlanetNumber) {
  if planet == @number { return watch.clear() }
  watch.show(none)
  @hints_taken = 0
  @number = planet
}

// Makes way for an expedition, which has no hints and an address of its own.
pub fn leave() {
  @hints_taken = 0
  update_address.stop()
}

pub fn open_address() {
  open(planet_in_address())
  @dials[@number] = shot_in_address()
}

fn planet_in_address() -> PlanetNumber { link.read_planet(router.query("planet")) else 1 }

fn shot_in_address() -> Shot {
  Shot {
    throw: link.read_throw(router.query("throw")) else first_throw,
    size: link.read_size(router.query("size")) else @own_size,
  }
}

// Finding a planet's own size means making the planet, which an expedition's link shouldn't wait
// for.
fn dials_in_address() -> Map<PlanetNumber, Shot> {
  if router.query("throw") is none and router.query("size") is none { return Map() }
  Map.of([shot_in_address()], shot => (@number, shot))
}

// The link to what's on the dials.
pub fn query() -> Href { link.query(@number, @shot, @own_size) }

pub fn write_address() { router.replace(query()) }

action update_address() {
  skip if running

  while shot_in_address() != @shot {
    write_address()
    await sleep(address_pause)
  }
}
