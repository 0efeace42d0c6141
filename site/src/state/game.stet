// The planet that's being played, the throw, and the dig that it starts.
import router
import storage
import ../rules/dig { Mark, Phase }
import ../rules/drop { Tally }
import ../rules/flight { Throw }
import ../rules/ground { rocks }
import ../worlds/atlas { PlanetNumber }
import ./aim { Dial }
import ./forecast { Forecast }
import ./link
import ./playback { Cue, Playback }
import ./progress { Progress }
import ./sound

const first_throw = Throw { stand: 0, angle: 45, strength: 50 }

pub live progress = storage.slot("progress", Progress {})

pub var number: PlanetNumber = link.read_planet(router.query("planet")) else 1
pub live level = atlas.level(@number)
pub var throw = link.read_throw(router.query("throw")) else first_throw

// This is none while the player is aiming.
pub var playback: Playback? = none

// The trail of the last drop that was thrown at this planet.
pub var ghost: List<Mark> = []

// How many of the winning throw's dials the player has asked to be told.
pub var hints: Size = 0

pub live forecast = Forecast(@level.planet, @throw)
pub live ground = @playback?.dig.ground else @level.planet.ground
pub live phase: Phase? = @playback?.dig.phase
pub live recovered = @playback?.dig.recovered_count() else 0
pub live is_digging = @phase is some(phase) and phase != :over

pub fn visit(planet: PlanetNumber) {
  if planet == @number { return }
  @number = planet
  @throw = first_throw
  @playback = none
  @ghost = []
  @hints = 0
  router.replace("?planet={planet}")
}

// A dig that's under way can't be steered. One that's over is cleared away.
pub fn aim(new_throw: Throw) {
  if @is_digging { return }
  aim_again()
  @throw = new_throw
}

pub fn turn(dial: Dial, steps: Int) { aim(dial.set(@throw, dial.reading(@throw) + steps)) }

// Tells one more dial, and sets all those that have been told.
pub fn take_hint() {
  if @is_digging { return }
  @hints = min(@hints + 1, Dial.all.size)
  for dial in Dial.all[..@hints] { aim(dial.set(@throw, dial.reading(@level.recipe.solution))) }
}

// Does whatever comes next: throws the drop, skips to the end, or clears the dig away.
pub fn go() {
  if @phase == :over {
    aim_again()
  } else if edit @playback is some(playback) {
    react_to(playback.skip())
  } else {
    @playback = Playback(@level.planet, @throw)
    sound.whoosh()
  }
}

pub fn aim_again() {
  if @playback is some(playback) { @ghost = playback.dig.trail }
  @playback = none
}

fn react_to(cues: [Cue]) {
  for cue in cues { sound.play(cue) }
  if cues.any(cue => cue is :recovered(_)) { keep_score() }
}

// An uncharted planet is seldom met twice, so it has no record.
fn keep_score() {
  if not atlas.is_charted(@number) { return }
  (planet, count) = (@number, @recovered)
  @progress.change(it => it.record(planet, count))
}

task play {
  run while @playback?.is_still() == false

  var last_frame = await Window.next_frame()
  loop {
    now = await Window.next_frame()

    // A hidden tab gets no frames, so a long gap counts as a short one.
    seconds = min(now - last_frame, 250.0) / 1000.0
    last_frame = now
    if edit @playback is some(playback) { react_to(playback.advance(seconds)) }
  }
}

// The drop bubbles with the sound of whichever rock it has lately eaten most of.
task bubble {
  run while @phase == :falling

  var before = Tally {}
  loop {
    await sleep(70ms)
    now = @playback?.dig.drop.dissolved else return
    if now != before and rocks.max_by(rock => now.of(rock) - before.of(rock)) is some(rock) {
      sound.bubble(rock)
    }

    before = now
  }
}
