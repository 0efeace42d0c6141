// Plays a dig at a pace that's good to watch.
import ../rules/dig { Dig, Planet, ticks_per_second }
import ../rules/flight { Throw }

// Most drops are gone by this tick. One that outlasts it is sped up more and more.
const long_fall = 10 * ticks_per_second

pub type Playback { pub readonly dig: Dig, owed_ticks: F64 = 0.0 }

pub fn Playback.new(planet: Planet, throw: Throw) -> Playback {
  Playback { dig: Dig(planet, throw) }
}

pub fn Playback.advance(edit self, seconds: F64) {
  @owed_ticks += seconds * F64(ticks_per_second) * @pace()
  while @owed_ticks >= 1.0 {
    @dig.advance()
    @owed_ticks -= 1.0
  }
}

fn Playback.pace(self) -> F64 {
  if @dig.phase != :falling { return 1.0 }
  lateness = F64(@dig.trail.size) / F64(long_fall)
  (lateness * lateness).clamp(1.0, 12.0)
}

pub fn Playback.skip(edit self) { @dig.finish() }
