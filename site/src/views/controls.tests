import test_tabs { becomes_true, css, wait }
import ../probes { dials, open_game, point_in, press_at, status, throw_and_skip }

with test_tabs

test "the sliders and their buttons set the throw" {
  tab = open_game()
  tab.click("Decrease position")
  tab.type("Angle", "-30")
  tab.type("Strength", "100")
  tab.click("Increase strength")
  expect dials(tab) == ["359°", "-30°", "100%", "7,500"]
}

test "a double click throws the drop without skipping the dig" {
  tab = open_game()
  tab.double_click("Throw the drop")
  expect tab.texts(css("#go")) == ["Skip to the end"]
}

test "a dig can't be steered, but it can be stopped" {
  tab = open_game()
  tab.click("Throw the drop")
  wait(1s)
  expect tab.is_disabled("Angle")
  tab.click("Stop")
  expect tab.is_enabled("Angle") and tab.is_focused("Throw the drop")
}

test "turning a dial after a dig goes back to aiming" {
  tab = open_game()
  tab.click("Throw the drop")
  tab.click("Skip to the end")
  expect tab.is_visible("Aim again")
  tab.click("Increase angle")
  expect tab.is_visible("Throw the drop") and dials(tab) == ["0°", "46°", "50%", "7,500"]
}

test "each hint sets one more dial, and three make a perfect throw" {
  tab = open_game()
  tab.click("Dumpling, best 0 of 3")
  tab.click("Hint")
  expect dials(tab) == ["70°", "45°", "50%", "9,000"]
  expect status(tab) == "The chemist's notes say: position 70°."

  for _ in 0..3 { tab.click("Hint") }
  expect status(tab) == "The chemist's notes say: position 70°, angle -55°, strength 60%."
  throw_and_skip(tab)
  expect status(tab) == "A perfect throw! You recovered every treasure."

  wait(1s)
  tab.click("Next planet")
  expect status(tab).starts_with("Drag on the planet")
}

test "a click on Stop that comes a moment late doesn't leave the planet" {
  set_time_limit(120s)
  (delay, planet) = each((250ms, "Pebble"), (1s, "Dumpling"))
  tab = open_game()
  tab.click("Throw the drop")
  stop_box = tab.bounding_box("Stop")
  expect becomes_true(30s, () => status(tab) == "You recovered 1 of 2 treasures.")
  wait(delay)
  press_at(tab, point_in(stop_box))
  wait(1s)
  expect tab.texts(css("h2")) == [planet]
}

test "no click where Stop was leaves the planet for half a second, after any dig on any screen" {
  set_time_limit(120s)
  (width, height) = each((1280, 800), (390, 800))

  // These recover none, one and all of the treasures.
  tab = open_game(address: each("/?planet=4&throw=58_50_55", "/", "/?throw=3_45_50"))
  planet = tab.texts(css("h2"))
  tab.resize(width, height)
  for (delay, share_across) in [(0ms, 0.1), (250ms, 0.9), (480ms, 0.5)] {
    for key in ["escape", "space"] { tab.press(key) }
    stop_box = tab.bounding_box("Stop")
    tab.press("space")
    expect tab.is_visible("Aim again")
    wait(delay)
    press_at(tab, point_in(stop_box, share_across: share_across))
    wait(750ms)
    expect tab.texts(css("h2")) == planet
  }
}
