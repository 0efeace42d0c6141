// The dig that's being watched, in either kind of play, and the trail that the last one left.
import ../rules/dig { Mark, Phase, Planet }
import ../rules/drop { Tally }
import ../rules/flight { Throw }
import ../rules/ground { rocks }
import ../worlds/atlas { PlanetNumber }
import ./bests
import ./playback { Cue, Playback }
import ./sound

// This is none while the player is aiming.
pub var playback: Playback? = none

// The trail of the last drop that was thrown at this planet.
pub var ghost: List<Mark> = []

// The planet whose best this dig's haul counts for, if any.
var counts_for: PlanetNumber? = none

pub live phase: Phase? = @playback?.dig.phase
pub live recovered = @playback?.dig.recovered_count() else 0
pub live is_digging = @phase is some(phase) and phase != :over
pub live is_moving = @playback?.is_still() == false

// Starts a dig whose haul counts for the best of the planet with this number.
pub fn start(number: PlanetNumber, planet: Planet, throw: Throw) {
  @playback = Playback(planet, throw)
  @counts_for = number
}

// Shows a dig that's already settled, or none, in place of the last one and its trail.
pub fn show(take replay: Playback?) {
  @playback = replay
  @counts_for = none
  @ghost = []
}

// Clears the dig away, and keeps its trail to aim by.
pub fn clear() {
  if @playback is some(playback) { @ghost = playback.dig.trail }
  @playback = none
}

pub fn skip() {
  if edit @playback is some(playback) { react_to(playback.skip()) }
}

fn react_to(cues: [Cue]) {
  for cue in cues { sound.play(cue) }
  if @counts_for is some(planet) and cues.any(cue => cue is :recovered(_)) {
    bests.record(planet, @recovered)
  }
}

task play {
  run while @is_moving

  var last_frame = await Window.next_frame()
  loop {
    now = await Window.next_frame()

    // A hidden tab gets no frames, so a long gap counts as a short one.
    seconds = min(now - last_frame, 250.0) / 1000.0
    last_frame = now
    if edit @playback is some(playback) { react_to(playback.advance(seconds)) }
  }
}

// The drop bubbles with the sound of whichever rock it has lately eaten most of.
task bubble {
  run while @phase == :falling

  var before = Tally {}
  loop {
    await sleep(70ms)
    now = @playback?.dig.drop.dissolved else return
    if now != before and rocks.max_by(rock => now.of(rock) - before.of(rock)) is some(rock) {
      sound.bubble(rock)
    }

    before = now
  }
}
