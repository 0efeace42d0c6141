import test_tabs { wait }
import ../probes { dials, open_game }

with test_tabs

test "the sliders and their buttons set the throw" {
  tab = open_game()
  tab.click("Decrease position")
  tab.type("Angle", "-30")
  tab.type("Strength", "100")
  tab.click("Increase strength")
  expect dials(tab) == ["359°", "-30°", "100%", "7,500"]
}

test "a dig can't be steered, but it can be stopped" {
  tab = open_game()
  tab.click("Throw the drop")
  wait(1s)
  expect tab.is_disabled("Angle")
  tab.click("Stop")
  expect tab.is_enabled("Angle") and tab.is_focused("Throw the drop")
}

test "turning a dial after a dig goes back to aiming" {
  tab = open_game()
  tab.click("Throw the drop")
  tab.click("Skip to the end")
  expect tab.is_visible("Aim again")
  tab.click("Increase angle")
  expect tab.is_visible("Throw the drop") and dials(tab) == ["0°", "46°", "50%", "7,500"]
}
