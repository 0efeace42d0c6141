import ../worlds/charted

fn seconds_to_play(level_index: Int, throw: Throw, frame_rate: Int) -> Int {
  var playback = Playback(charted.recipes[level_index].level().planet, throw), frames = 0
  while playback.dig.phase != :over {
    playback.advance(1.0 / F64(frame_rate))
    frames += 1
  }

  frames / frame_rate
}

test "a dig takes as long on a slow screen as on a fast one" {
  throw = charted.recipes[0].solution
  expect seconds_to_play(0, throw, 30) == seconds_to_play(0, throw, 144)
}

test "no throw keeps the player waiting for long" (throw: Throw) {
  set_time_limit(120s)
  expect seconds_to_play(4, throw, 20) < 45
}
