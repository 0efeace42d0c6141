// Plays a dig at a pace that's good to watch.
import ../rules/dig { Dig, Planet, ticks_per_second }
import ../rules/flight { Throw }

// Most drops are gone by this tick. One that outlasts it is sped up more and more.
const long_fall = 10 * ticks_per_second

// How long the picture goes on reacting to something, in seconds.
const afterglow = 2.0

// A moment that's worth marking. A treasure is named by its place in the dig's list.
pub type Cue = drop_gone | lost(Size) | recovered(Size) | over

pub type Playback {
  pub readonly dig: Dig,
  owed_ticks: F64 = 0.0,
  // The seconds since each cue that has happened.
  ages: Map<Cue, F64> = Map(),
}

pub fn Playback.new(planet: Planet, throw: Throw) -> Playback {
  Playback { dig: Dig(planet, throw) }
}

// This and `skip` return the cues that have just happened.
pub fn Playback.advance(edit self, seconds: F64) -> List<Cue> {
  for _, edit age in @ages { age += seconds }
  @owed_ticks += seconds * F64(ticks_per_second) * @pace()
  while @owed_ticks >= 1.0 {
    @dig.advance()
    @owed_ticks -= 1.0
  }

  @take_new_cues()
}

pub fn Playback.skip(edit self) -> List<Cue> {
  @dig.finish()
  @take_new_cues()
}

// The same dig, once it has ended and the picture has stopped reacting.
pub fn Playback.long_after(self) -> Playback {
  var ended = copy self
  _ = ended.skip()
  _ = ended.advance(2.0 * afterglow)
  ended
}

pub fn Playback.age_of(self, cue: Cue) -> F64? { @ages.get(cue) }
pub fn Playback.is_still(self) -> Bool { (@age_of(:over) else 0.0) > afterglow }

fn Playback.pace(self) -> F64 {
  if @dig.phase != :falling { return 1.0 }
  lateness = F64(@dig.trail.size) / F64(long_fall)
  (lateness * lateness).clamp(1.0, 12.0)
}

fn Playback.take_new_cues(edit self) -> List<Cue> {
  cues = cues_so_far(@dig).filter(cue => not @ages.has(cue))
  for cue in cues { @ages[cue] = 0.0 }
  cues
}

fn cues_so_far(dig: Dig) -> List<Cue> {
  var cues = List<Cue>()
  if dig.drop.is_gone() { cues.push(:drop_gone) }
  for index, treasure in dig.treasures {
    if treasure.fate == :lost { cues.push(:lost(index)) }
    if treasure.fate is :recovered(_) { cues.push(:recovered(index)) }
  }

  if dig.phase == :over { cues.push(:over) }
  cues
}
