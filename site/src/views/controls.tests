import test_tabs { wait }
import ../probes { dials, open_game, status, throw_and_skip }

with test_tabs

test "the sliders and their buttons set the throw" {
  tab = open_game()
  tab.click("Decrease position")
  tab.type("Angle", "-30")
  tab.type("Strength", "100")
  tab.click("Increase strength")
  expect dials(tab) == ["359°", "-30°", "100%", "7,500"]
}

test "a dig can't be steered, but it can be stopped" {
  tab = open_game()
  tab.click("Throw the drop")
  wait(1s)
  expect tab.is_disabled("Angle")
  tab.click("Stop")
  expect tab.is_enabled("Angle") and tab.is_focused("Throw the drop")
}

test "turning a dial after a dig goes back to aiming" {
  tab = open_game()
  tab.click("Throw the drop")
  tab.click("Skip to the end")
  expect tab.is_visible("Aim again")
  tab.click("Increase angle")
  expect tab.is_visible("Throw the drop") and dials(tab) == ["0°", "46°", "50%", "7,500"]
}

test "each hint sets one more dial, and three make a perfect throw" {
  tab = open_game()
  tab.click("Dumpling, best 0 of 3")
  tab.click("Hint")
  expect dials(tab) == ["70°", "45°", "50%", "9,000"]
  expect status(tab) == "The chemist's notes say: position 70°."

  for _ in 0..3 { tab.click("Hint") }
  expect status(tab) == "The chemist's notes say: position 70°, angle -55°, strength 60%."
  throw_and_skip(tab)
  expect status(tab) == "A perfect throw! You recovered every treasure."

  wait(1s)
  tab.click("Next planet")
  expect status(tab).starts_with("Drag on the planet")
}
