// Page tests of the address, the browser's history, and the shot that each planet was left with.
import test_tabs { BrowserTab, css, wait }
import ../probes {
  dials, expect_picture_of, open_game, pixel_of, remarks, set_dials, showing, status,
  throw_and_skip,
}
import ../rules/flight { Throw }
import ../worlds/atlas

with test_tabs

test "the address follows the dials, so a reload keeps the throw" {
  set_time_limit(120s)
  tab = open_game(address: "/?planet=8&throw=10_20_30")
  set_dials(tab, Throw { stand: 205, angle: 58, strength: 68 })
  wait(1s)
  expect tab.address() == "/?planet=8&throw=205_58_68"
  tab.reload()
  expect showing(tab) == "Onion 205° 58° 68% 12,000"
  throw_and_skip(tab)
  expect remarks(tab).count(remark => remark == "Recovered") == 5
}

test "a reload stays on the planet that was chosen" {
  tab = open_game()
  tab.click("Thirst, best 0 of 3")
  tab.reload()
  expect tab.texts(css("h2")) == ["Thirst"]
}

test "a broken link opens the first planet" {
  tab = open_game(address: "/?planet=0&throw=999_x")
  expect tab.texts(css("h2")) == ["Pebble"] and dials(tab) == ["0°", "45°", "50%", "7,500"]
}

test "the address and the link end with a size that isn't the planet's own, and add no step" {
  set_time_limit(120s)
  tab = open_game(address: "/?planet=2")
  tab.click("Pebble, best 0 of 2")
  for (units, ending) in [(3000, "&size=3000"), (7500, "")] {
    // The address can't keep up with these, and has to end up with the last.
    for setting in [12_000, 1000, units] { tab.type("Size", "{setting}") }
    tab.click("Copy a link to this throw")
    expect (tab.copied() else "").ends_with("/?planet=1&throw=0_45_50{ending}")
    wait(1s)
    expect tab.address() == "/?planet=1&throw=0_45_50{ending}"
  }

  tab.back()
  expect showing(tab) == "Dumpling 0° 45° 50% 9,000"
}

test "a size that can't be read is the planet's own, and one that can outlasts a broken throw" {
  set_time_limit(120s)
  tab = open_game(address: "/?planet=2&throw=x&size=2000")
  expect dials(tab) == ["0°", "45°", "50%", "2,000"]
  for text in ["500", "12500", "3250", "-3000", "x", "", "9000"] {
    tab.visit("/?planet=2&throw=10_20_30&size={text}")
    expect showing(tab) == "Dumpling 10° 20° 30% 9,000"
    tab.click("Copy a link to this throw")
    expect (tab.copied() else "").ends_with("/?planet=2&throw=10_20_30")
  }
}

test "a planet keeps a throw that was changed just before leaving, for its button and for Back" {
  set_time_limit(120s)
  tab = open_game(address: "/?planet=8&throw=205_58_68")
  tab.press("w")
  tab.click("Pebble, best 0 of 2")
  expect showing(tab) == "Pebble 0° 45° 50% 7,500"
  tab.click("Onion, best 0 of 5")
  expect showing(tab) == "Onion 205° 58° 69% 12,000"
  tab.back()
  expect showing(tab) == "Pebble 0° 45° 50% 7,500"
  tab.back()
  expect showing(tab) == "Onion 205° 58° 69% 12,000"
}

test "each planet keeps its size for Back, Forward and a reload, and until then for its button" {
  set_time_limit(120s)
  tab = open_game()
  tab.type("Size", "3000")
  tab.click("Dumpling, best 0 of 3")
  expect showing(tab) == "Dumpling 0° 45° 50% 9,000"
  tab.type("Size", "2000")
  wait(1s)
  tab.back()
  expect showing(tab) == "Pebble 0° 45° 50% 3,000"
  tab.forward()
  expect showing(tab) == "Dumpling 0° 45° 50% 2,000"

  is_reloaded = each(false, true)
  if is_reloaded { tab.reload() }
  expect showing(tab) == "Dumpling 0° 45° 50% 2,000"
  tab.click("Pebble, best 0 of 2")
  expect showing(tab)
    == if is_reloaded { "Pebble 0° 45° 50% 7,500" } else { "Pebble 0° 45° 50% 3,000" }
}

test "Back and Forward go between the planets that the dice gave" {
  set_time_limit(120s)
  tab = open_game(address: "/?planet=9&throw=103_-60_50")
  tab.click("An uncharted planet")
  rolled = tab.texts(css(".notebook"))
  tab.back()
  expect showing(tab) == "Dizzy Button 103° -60° 50% 9,500"
  tab.forward()
  expect tab.texts(css(".notebook")) == rolled
}

test "Back drops a dig that's under way, and its haul counts nowhere" {
  set_time_limit(120s)
  tab = open_game()
  tab.click("Onion, best 0 of 5")
  set_dials(tab, Throw { stand: 205, angle: 58, strength: 68 })
  tab.click("Throw the drop")
  wait(2s)
  tab.back()
  wait(500ms)
  expect showing(tab) == "Pebble 0° 45° 50% 7,500" and tab.is_visible("Throw the drop")
  expect_picture_of(tab, atlas.level(1).planet.ground)
  wait(1m)
  expect tab.is_visible("Pebble, best 0 of 2") and tab.is_visible("Onion, best 0 of 5")
}

// Moves the pointer 8 times a second, and lets go at an angle of 0° and a strength of 40%.
fn drag_about(tab: BrowserTab, seconds: Int) {
  (left, top) = pixel_of(tab, 0.0, -61.0)
  tab.point_at(css(".stage"), left, top)
  tab.pointer_down()
  for moves_left in reverse 0..seconds * 8 {
    wait(125ms)
    tab.point_at(css(".stage"), left + 5.0 * F64(moves_left % 20), top)
  }

  tab.pointer_up()
}

test "a long drag ends up in the address, and adds no steps" {
  set_time_limit(4m)
  tab = open_game()
  tab.click("Onion, best 0 of 5")
  drag_about(tab, 20)
  wait(1s)
  expect showing(tab) == "Onion 0° 0° 40% 12,000" and tab.address() == "/?planet=8&throw=0_0_40"
  tab.back()
  expect showing(tab) == "Pebble 0° 45° 50% 7,500"
}

test "a step that's taken straight after a long drag is there at once, for Back" {
  set_time_limit(4m)
  tab = open_game()
  tab.click("Dumpling, best 0 of 3")
  drag_about(tab, 8)
  tab.click("Thirst, best 0 of 3")
  tab.back()
  wait(1s)
  expect showing(tab) == "Dumpling 0° 0° 40% 9,000"
  tab.forward()
  expect showing(tab) == "Thirst 0° 45° 50% 7,000"
}

test "a change just before Back stays with its own planet" {
  set_time_limit(120s)
  tab = open_game()
  tab.click("Dumpling, best 0 of 3")
  for _ in 0..3 { tab.press("w") }
  tab.back()
  wait(1s)
  expect showing(tab) == "Pebble 0° 45° 50% 7,500" and tab.address() == "/?planet=1&throw=0_45_50"
  tab.click("Dumpling, best 0 of 3")
  expect showing(tab) == "Dumpling 0° 45° 53% 9,000"
}

test "Back ends a drag, which would otherwise change another planet's dials" {
  set_time_limit(120s)
  (selector, left) = each((".stage", 100.0), ("#strength", 100.0), ("#size", 40.0))
  dragged = css(selector)
  tab = open_game(address: "/?throw=10_20_30")
  tab.click("Dumpling, best 0 of 3")
  tab.point_at(dragged, left, 8.0)
  tab.pointer_down()
  expect showing(tab) != "Dumpling 0° 45° 50% 9,000"
  tab.back()
  tab.point_at(dragged, 120.0, 8.0)
  tab.pointer_up()
  expect showing(tab) == "Pebble 10° 20° 30% 7,500" and tab.value("Strength") == "30"
  expect tab.value("Size") == "7500"
}

test "the button of the planet that's showing leaves its dig and its hints, and adds no step" {
  set_time_limit(120s)
  tab = open_game(address: "/?planet=2")
  for label in ["Pebble, best 0 of 2", "Hint", "Throw the drop", "Pebble, best 0 of 2"] {
    tab.click(label)
  }

  tab.click("Skip to the end")
  tab.click("Pebble, best 2 of 2")
  expect remarks(tab) == ["Recovered", "Recovered"]
  tab.click("Aim again")
  expect status(tab) == "The chemist's notes say: position 3°."
  tab.back()
  expect showing(tab) == "Dumpling 0° 45° 50% 9,000"
}

test "a planet keeps its throw and its size through an expedition, but not its hints" {
  set_time_limit(120s)
  tab = open_game(address: "/?planet=1&throw=0_45_50")
  tab.click("Hint")
  tab.type("Size", "3000")
  tab.click("Expedition")
  expect status(tab).starts_with("Drag on the planet")
  tab.click("Pebble, best 0 of 2")
  expect showing(tab) == "Pebble 3° 45° 50% 3,000" and status(tab).starts_with("Drag on the planet")
  expect tab.address() == "/?planet=1&throw=3_45_50&size=3000"
}

test "Next planet goes from the last planet to the first, and from the charted to the uncharted" {
  set_time_limit(120s)
  (address, left, next) = each(
    (
      "/?planet=99999&throw=202_-63_50",
      "Damp Thimble 202° -63° 50% 7,000",
      "Pebble 0° 45° 50% 7,500",
    ),
    ("/?planet=8&throw=205_58_68", "Onion 205° 58° 68% 12,000", "Dizzy Button 0° 45° 50% 9,500"),
  )
  tab = open_game(address: address)
  throw_and_skip(tab)
  expect remarks(tab).size >= 4 and remarks(tab).all(remark => remark == "Recovered")
  wait(1s)
  tab.click("Next planet")
  expect showing(tab) == next
  tab.back()
  expect showing(tab) == left
}

test "a throw that's in an expedition's address waits in free play" {
  set_time_limit(120s)
  tab = open_game(address: "/?expedition=9&planet=2&throw=10_20_30")
  expect showing(tab) == "Dizzy Button 0° 45° 50% 5,000, Planet 1 of 5, 200 coins, 50 coins"
  tab.click("Dumpling, best 0 of 3")
  expect showing(tab) == "Dumpling 10° 20° 30% 9,000"
}
