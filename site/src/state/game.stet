// The planet that's being played, the dials, and the dig that they start. On an expedition, the
// first two come from voyage.stet.
import browser
import router
import ../rules/dig { Planet }
import ../rules/flight { Throw, first_throw }
import ../rules/shots { DropSize, Shot, largest_drop, smallest_drop }
import ../worlds/atlas { PlanetNumber }
import ./aim { Dial }
import ./forecast { Forecast }
import ./link
import ./playback { Playback }
import ./sound
import ./voyage
import ./watch

// If the address changes much more often than this, the router holds changes back, even a new step.
// A quick Back would then skip a planet.
const address_pause = 400ms

var free_number: PlanetNumber = planet_in_address()
var free_throw = throw_in_address()

// While this is none, the drop has the planet's own size.
var free_size = size_in_address()

pub live is_free_play = voyage.current is none
pub live number: PlanetNumber = voyage.current?.planet_number() else @free_number
pub live level = atlas.level(@number)
pub live own_size = @level.planet.units
pub live throw = voyage.shot?.throw else @free_throw
pub live size = voyage.shot?.size else @planet.units

// Free play and an expedition can be at the same planet, and this tells them apart.
pub live place = "{@number} {@is_free_play}"

// What the next drop meets.
pub live planet: Planet = voyage.current.map(it => it.mine.planet(it.dials.size))
  else @level.planet_for(@free_size else @own_size)

// The throw and the size that each planet was last left with.
var left_with = Map<PlanetNumber, (Throw, DropSize?)>()

// How many of the winning throw's dials the player has asked to be told.
pub var hints: Size = 0

pub live forecast = Forecast(@planet, @throw)
pub live ground = watch.playback?.dig.ground else @planet.ground
pub live can_aim = not watch.is_digging and voyage.current?.can_buy() != false

fn planet_in_address() -> PlanetNumber { link.read_planet(router.query("planet")) else 1 }
fn throw_in_address() -> Throw { link.read_throw(router.query("throw")) else first_throw }
fn size_in_address() -> DropSize? { link.read_size(router.query("size")) }

// The link to what's on free play's dials.
pub fn query() -> Href { link.query(@number, @throw, @size, @own_size) }

// Goes to a planet in free play, as a new step in the browser's history.
pub fn visit(planet: PlanetNumber) {
  if @is_free_play and planet == @number { return }
  write_address()
  (new_throw, new_size) = @left_with.get(planet) else (first_throw, none)
  open(planet, new_throw, new_size)
  router.step(query())
}

// The dig goes as the planet changes, so that its haul can't count for another.
fn open(planet: PlanetNumber, new_throw: Throw, new_size: DropSize?) {
  if planet != @free_number or not @is_free_play { show_dig(none) }
  watch.clear()
  voyage.leave()
  @free_number = planet
  @free_throw = new_throw
  @free_size = new_size
}

// Puts away what was showing, for another planet or an expedition's dig.
pub fn show_dig(take playback: Playback?) {
  @left_with[@free_number] = (@free_throw, @free_size)
  watch.show(playback)
  @hints = 0
}

pub fn return_to_free_play() {
  show_dig(none)
  voyage.leave()
  write_address()
}

fn open_address() {
  if voyage.number_in_address() is some(expedition) { return voyage.open(expedition) }
  open(planet_in_address(), throw_in_address(), size_in_address())
}

task follow_history {
  open_address()
  window.on_popstate(_ => open_address())

  // Back from another page may wake this one just as it was left, in the middle of a dig.
  window.on_pageshow(event => if event.persisted { open_address() })
}

// An expedition's address has no throw.
pub fn write_address() {
  if @is_free_play { router.replace(query()) }
}

action update_address() {
  skip if running

  while @is_free_play
      and (throw_in_address() != @throw or (size_in_address() else @own_size) != @size) {
    write_address()
    await sleep(address_pause)
  }
}

// A dig that's under way can't be steered. One that's over is cleared away.
pub fn aim(new_throw: Throw) {
  if not @can_aim { return }
  if voyage.shot is some(shot) { return voyage.aim(Shot { ..shot, throw: new_throw }) }
  watch.clear()
  @free_throw = new_throw
  update_address()
}

pub fn turn(dial: Dial, steps: Int) { aim(dial.set(@throw, dial.reading(@throw) + steps)) }

// This dial stops at its limits.
pub fn set_size(units: Int) {
  if not @can_aim { return }
  new_size: DropSize = units.clamp(smallest_drop, largest_drop)
  if not @is_free_play { return voyage.aim(Shot { throw: @throw, size: new_size }) }
  watch.clear()
  @free_size = new_size
  update_address()
}

// Tells one more dial, and sets all those that have been told. Three hints have to win, so the last
// also gives up a size that wouldn't.
pub fn take_hint() {
  if watch.is_digging or not @is_free_play { return }
  @hints = min(@hints + 1, Dial.all.size)
  for dial in Dial.all[..@hints] { aim(dial.set(@throw, dial.reading(@level.recipe.solution))) }
  if @hints == Dial.all.size and @size != @own_size { set_size(@level.winning_size(@size)) }
}

// Does whatever comes next: throws the drop, skips to the end, or clears the dig away.
pub fn go() {
  if watch.phase == :over {
    stop()
  } else if watch.is_digging {
    watch.skip()
  } else if @is_free_play {
    watch.start(@number, @planet, @throw)
    sound.whoosh()
  } else {
    voyage.throw()
  }
}

// Goes back to aiming. An expedition's throw is final, so a dig that's under way there is skipped.
pub fn stop() {
  if @is_free_play { watch.clear() } else if watch.is_digging { go() } else { aim(@throw) }
}
