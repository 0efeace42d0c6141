import ../rules/dig { Phase }
import ../rules/ground { Ground }
import ../samples { ChartedIndex }
import ../worlds/charted

// Its spin keeps a drop in the soft outer rock, so falls are longest here.
fn whirligig() -> Planet { charted.recipes[4].level().planet }

fn seconds_to_play(throw: Throw, frame_rate: Int) -> Int {
  var playback = Playback(whirligig(), throw), frames = 0
  while playback.dig.phase != :over {
    _ = playback.advance(1.0 / F64(frame_rate))
    frames += 1
  }

  frames / frame_rate
}

test "a dig takes as long on a slow screen as on a fast one" {
  throw = charted.recipes[4].solution
  expect seconds_to_play(throw, 30) == seconds_to_play(throw, 144)
}

test "no throw keeps the player waiting for long" (throw: Throw) {
  set_time_limit(120s)
  expect seconds_to_play(throw, 20) < 45
}

test "each cue is given once, in the order that it happens" {
  planet = charted.recipes[0].level().planet
  var playback = Playback(planet, Throw { stand: 0, angle: 45, strength: 50 }), cues = List<Cue>()
  while not playback.is_still() { cues.extend(playback.advance(0.01)) }
  expect cues == [Cue.lost(1), :drop_gone, :recovered(0), :over]
  expect playback.skip().is_empty()
}

test "a drop that finds no rock starts to boil after two seconds by the clock" {
  nothing = Planet { ground: Ground(_ => :sky), treasures: [], units: 3000, spin: 0.0 }
  var playback = Playback(nothing, Throw { stand: 0, angle: 0, strength: 0 })
  _ = playback.advance(1.99)
  expect playback.dig.drop.units == 3000 and not playback.dig.is_boiling()
  _ = playback.advance(0.02)
  expect playback.dig.drop.units < 3000 and playback.dig.is_boiling()
}

fn watched(planet: Planet, throw: Throw) -> Playback {
  var playback = Playback(planet, throw)
  while playback.dig.phase != :over { _ = playback.advance(0.05) }
  playback
}

// The proof leaves out the route that each treasure takes, which this compares too.
fn expect_same_end(skipped: Playback, watched: Playback) {
  expect skipped.dig.ground.differences_from(watched.dig.ground) == []
  expect skipped.dig.drop == watched.dig.drop and skipped.dig.treasures == watched.dig.treasures
  expect skipped.dig.phase == :over and skipped.ages.size == watched.ages.size
}

test "on any charted planet, a skip at any moment ends as watching does" (
  index: ChartedIndex,
  throw: Throw,
  frames: u8,
) {
  set_time_limit(120s)
  planet = charted.recipes[index].level().planet
  var skipped = Playback(planet, throw)
  for _ in 0..frames { _ = skipped.advance(0.05) }
  _ = skipped.skip()
  expect_same_end(skipped, watched(planet, throw))
}

test "a winning throw ends the same way, whichever phase it's skipped in" {
  set_time_limit(120s)
  recipe = charted.recipes[each(0..8)]
  planet = recipe.level().planet
  end = watched(planet, recipe.solution)
  var playback = Playback(planet, recipe.solution)
  for phase in Phase.all {
    while playback.dig.phase != phase { _ = playback.advance(0.001) }
    var skipped = copy playback
    _ = skipped.skip()
    expect_same_end(skipped, end)
  }
}
