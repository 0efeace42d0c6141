import test_tabs { BrowserTab, wait }
import ../probes { color_at, open_game, throw_and_skip }
import ../rules/dig { Dig, Mark }
import ../rules/flight { Throw, nearest_spot }
import ../rules/grid { Disc }
import ../worlds/charted

with test_tabs

fn trail_of_first_throw() -> List<Mark> {
  var dig = Dig(charted.recipes[0].level().planet, Throw { stand: 0, angle: 45, strength: 50 })
  dig.finish()
  dig.trail
}

// A thin line can pass between the centers of cells, so this looks at the neighbors too.
fn is_marked(tab: BrowserTab, mark: Mark) -> Bool {
  Disc { center: nearest_spot(mark.position), reach: 2 }.spots()
    .any(spot => { color_at(tab, "figures", spot.x, spot.y).a > 0 })
}

test "the forecast is drawn along the drop's real path, and leaves out its end" {
  trail = trail_of_first_throw()
  tab = open_game()
  for tick in [150, 350, 500, 700, 850] { expect is_marked(tab, trail[tick]) }
  expect not is_marked(tab, trail[trail.size - 150])
}

test "after a throw, the whole of its path stays on the planet to aim by" {
  trail = trail_of_first_throw()
  tab = open_game()
  throw_and_skip(tab)
  tab.click("Aim again")
  wait(500ms)
  expect is_marked(tab, trail[trail.size - 150])
}
