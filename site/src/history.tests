// Page tests of the address, the browser's history, and the throw that each planet was left with.
import test_tabs { BrowserTab, css, wait }
import ./probes {
  dials, expect_picture_of, open_game, pixel_of, remarks, set_dials, throw_and_skip,
}
import ./rules/flight { Throw }
import ./worlds/atlas

with test_tabs

fn showing(tab: BrowserTab) -> Text { (tab.texts(css(".notebook h2")) + dials(tab)).join(" ") }

test "the address follows the dials, so a reload keeps the throw" {
  set_time_limit(120s)
  tab = open_game(address: "/?planet=8&throw=10_20_30")
  set_dials(tab, Throw { stand: 205, angle: 58, strength: 68 })
  wait(1s)
  expect tab.address() == "/?planet=8&throw=205_58_68"
  tab.reload()
  expect showing(tab) == "Onion 205° 58° 68%"
  throw_and_skip(tab)
  expect remarks(tab).count(remark => remark == "Recovered") == 5
}

test "a planet keeps a throw that was changed just before leaving, for its button and for Back" {
  set_time_limit(120s)
  tab = open_game(address: "/?planet=8&throw=205_58_68")
  tab.press("w")
  tab.click("Pebble, best 0 of 2")
  expect showing(tab) == "Pebble 0° 45° 50%"
  tab.click("Onion, best 0 of 5")
  expect showing(tab) == "Onion 205° 58° 69%"
  tab.back()
  expect showing(tab) == "Pebble 0° 45° 50%"
  tab.back()
  expect showing(tab) == "Onion 205° 58° 69%"
}

test "Back and Forward go between the planets that the dice gave" {
  set_time_limit(120s)
  tab = open_game(address: "/?planet=9&throw=103_-60_50")
  tab.click("An uncharted planet")
  rolled = tab.texts(css(".notebook"))
  tab.back()
  expect showing(tab) == "Dizzy Button 103° -60° 50%"
  tab.forward()
  expect tab.texts(css(".notebook")) == rolled
}

test "Back drops a dig that's under way, and its haul counts nowhere" {
  set_time_limit(120s)
  tab = open_game()
  tab.click("Onion, best 0 of 5")
  set_dials(tab, Throw { stand: 205, angle: 58, strength: 68 })
  tab.click("Throw the drop")
  wait(2s)
  tab.back()
  wait(500ms)
  expect showing(tab) == "Pebble 0° 45° 50%" and tab.is_visible("Throw the drop")
  expect_picture_of(tab, atlas.level(1).planet.ground)
  wait(1m)
  expect tab.is_visible("Pebble, best 0 of 2") and tab.is_visible("Onion, best 0 of 5")
}

// Moves the pointer 8 times a second, and lets go at an angle of 0° and a strength of 40%.
fn drag_about(tab: BrowserTab, seconds: Int) {
  (left, top) = pixel_of(tab, 0.0, -61.0)
  tab.point_at(css(".stage"), left, top)
  tab.pointer_down()
  for moves_left in reverse 0..seconds * 8 {
    wait(125ms)
    tab.point_at(css(".stage"), left + 5.0 * F64(moves_left % 20), top)
  }

  tab.pointer_up()
}

test "a long drag ends up in the address, and adds no steps" {
  set_time_limit(4m)
  tab = open_game()
  tab.click("Onion, best 0 of 5")
  drag_about(tab, 20)
  wait(1s)
  expect showing(tab) == "Onion 0° 0° 40%" and tab.address() == "/?planet=8&throw=0_0_40"
  tab.back()
  expect showing(tab) == "Pebble 0° 45° 50%"
}
