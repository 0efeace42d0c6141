// The planet that's being played, the throw, and the dig that it starts.
import browser
import router
import storage
import ../rules/dig { Mark, Phase }
import ../rules/drop { Tally }
import ../rules/flight { Throw, first_throw }
import ../rules/ground { rocks }
import ../worlds/atlas { PlanetNumber }
import ./aim { Dial }
import ./forecast { Forecast }
import ./link
import ./playback { Cue, Playback }
import ./progress { Progress }
import ./sound

// If the address changes much more often than this, the router holds changes back, even a new step.
// A quick Back would then skip a planet.
const address_pause = 400ms

pub live progress = storage.slot("progress", Progress {})

pub var number: PlanetNumber = planet_in_address()
pub live level = atlas.level(@number)
pub var throw = throw_in_address()

// The throw that each planet was last left with.
var left_with = Map<PlanetNumber, Throw>()

// This is none while the player is aiming.
pub var playback: Playback? = none

// The trail of the last drop that was thrown at this planet.
pub var ghost: List<Mark> = []

// How many of the winning throw's dials the player has asked to be told.
pub var hints: Size = 0

pub live forecast = Forecast(@level.planet, @throw)
pub live ground = @playback?.dig.ground else @level.planet.ground
pub live phase: Phase? = @playback?.dig.phase
pub live recovered = @playback?.dig.recovered_count() else 0
pub live is_digging = @phase is some(phase) and phase != :over

fn planet_in_address() -> PlanetNumber { link.read_planet(router.query("planet")) else 1 }
fn throw_in_address() -> Throw { link.read_throw(router.query("throw")) else first_throw }

// Goes to a planet, as a new step in the browser's history.
pub fn visit(planet: PlanetNumber) {
  if planet == @number { return }
  router.replace(link.query(@number, @throw))
  open(planet, @left_with.get(planet) else first_throw)
  router.step(link.query(@number, @throw))
}

// The dig goes as the planet changes, so that its haul can't count for another.
fn open(planet: PlanetNumber, new_throw: Throw) {
  aim_again()
  if planet != @number {
    @left_with[@number] = @throw
    @number = planet
    @ghost = []
    @hints = 0
  }

  @throw = new_throw
}

task follow_history {
  window.on_popstate(_ => open(planet_in_address(), throw_in_address()))

  // Back from another page may wake this one just as it was left, in the middle of a dig.
  window.on_pageshow(event => if event.persisted { open(planet_in_address(), throw_in_address()) })
}

action update_address() {
  skip if running

  while throw_in_address() != @throw {
    router.replace(link.query(@number, @throw))
    await sleep(address_pause)
  }
}

// A dig that's under way can't be steered. One that's over is cleared away.
pub fn aim(new_throw: Throw) {
  if @is_digging { return }
  aim_again()
  @throw = new_throw
  update_address()
}

pub fn turn(dial: Dial, steps: Int) { aim(dial.set(@throw, dial.reading(@throw) + steps)) }

// Tells one more dial, and sets all those that have been told.
pub fn take_hint() {
  if @is_digging { return }
  @hints = min(@hints + 1, Dial.all.size)
  for dial in Dial.all[..@hints] { aim(dial.set(@throw, dial.reading(@level.recipe.solution))) }
}

// Does whatever comes next: throws the drop, skips to the end, or clears the dig away.
pub fn go() {
  if @phase == :over {
    aim_again()
  } else if edit @playback is some(playback) {
    react_to(playback.skip())
  } else {
    @playback = Playback(@level.planet, @throw)
    sound.whoosh()
  }
}

pub fn aim_again() {
  if @playback is some(playback) { @ghost = playback.dig.trail }
  @playback = none
}

fn react_to(cues: [Cue]) {
  for cue in cues { sound.play(cue) }
  if cues.any(cue => cue is :recovered(_)) { keep_score() }
}

// An uncharted planet is seldom met twice, so it has no record.
fn keep_score() {
  if not atlas.is_charted(@number) { return }
  (planet, count) = (@number, @recovered)
  @progress.change(it => it.record(planet, count))
}

task play {
  run while @playback?.is_still() == false

  var last_frame = await Window.next_frame()
  loop {
    now = await Window.next_frame()

    // A hidden tab gets no frames, so a long gap counts as a short one.
    seconds = min(now - last_frame, 250.0) / 1000.0
    last_frame = now
    if edit @playback is some(playback) { react_to(playback.advance(seconds)) }
  }
}

// The drop bubbles with the sound of whichever rock it has lately eaten most of.
task bubble {
  run while @phase == :falling

  var before = Tally {}
  loop {
    await sleep(70ms)
    now = @playback?.dig.drop.dissolved else return
    if now != before and rocks.max_by(rock => now.of(rock) - before.of(rock)) is some(rock) {
      sound.bubble(rock)
    }

    before = now
  }
}
