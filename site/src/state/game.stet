// The planet that's being played, the throw, and the dig that it starts.
import ../rules/dig { Mark, Phase }
import ../rules/flight { Throw }
import ../worlds/charted
import ./forecast { Forecast }
import ./playback { Playback }

const first_throw = Throw { stand: 0, angle: 45, strength: 50 }

pub var level = charted.recipes[0].level()
pub var throw = first_throw

// This is none while the player is aiming.
pub var playback: Playback? = none

// The trail of the last drop that was thrown at this planet.
pub var ghost: List<Mark> = []

pub live forecast = Forecast(@level.planet, @throw)
pub live phase: Phase? = @playback?.dig.phase
pub live is_digging = @phase is some(phase) and phase != :over

pub fn release() {
  if @playback is none { @playback = Playback(@level.planet, @throw) }
}

pub fn skip() {
  if edit @playback is some(playback) { playback.skip() }
}

pub fn aim_again() {
  if @playback is some(playback) { @ghost = playback.dig.trail }
  @playback = none
}

task play {
  run while @is_digging

  var last_frame = await Window.next_frame()
  loop {
    now = await Window.next_frame()

    // A hidden tab gets no frames, so a long gap counts as a short one.
    seconds = min(now - last_frame, 250.0) / 1000.0
    last_frame = now
    if edit @playback is some(playback) { playback.advance(seconds) }
  }
}
