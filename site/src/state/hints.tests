// Page tests of the hints.
import test_tabs { wait }
import ../probes { dials, open_game, remarks, size, status, throw_and_skip }

with test_tabs

test "each hint sets one more dial, and three make a perfect throw" {
  tab = open_game()
  tab.click("Dumpling, best 0 of 3")
  tab.click("Hint")
  expect dials(tab) == ["70°", "45°", "50%", "9,000"]
  expect status(tab) == "The chemist's notes say: position 70°."

  for _ in 0..3 { tab.click("Hint") }
  expect status(tab) == "The chemist's notes say: position 70°, angle -55°, strength 60%."
  throw_and_skip(tab)
  expect status(tab) == "A perfect throw! You recovered every treasure."

  wait(1s)
  tab.click("Next planet")
  expect status(tab).starts_with("Drag on the planet")
}

test "a hint isn't spent during a dig" {
  tab = open_game()
  for key in ["space", "h", "h", "escape", "h"] { tab.press(key) }
  expect tab.is_visible("The chemist's notes say: position 3°.")
}

test "hints name the size that they're for, and the third puts it back if the throw wouldn't win" {
  set_time_limit(120s)
  tab = open_game(address: "/?planet=1&throw=0_45_50&size=3000")
  for _ in 0..2 { tab.click("Hint") }
  expect status(tab) == "The chemist's notes say: position 3°, angle 45°, size 7,500."
  expect size(tab) == "3,000"

  tab.click("Hint")
  expect status(tab) == "The chemist's notes say: position 3°, angle 45°, strength 50%."
  wait(1s)
  expect size(tab) == "7,500" and tab.address() == "/?planet=1&throw=3_45_50"
  throw_and_skip(tab)
  expect remarks(tab) == ["Recovered", "Recovered"]

  tab.type("Size", "12000")
  expect status(tab).ends_with("strength 50%, size 7,500.")
  tab.click("Hint")
  expect size(tab) == "7,500"
}

test "three hints leave a size at which their throw wins too" {
  set_time_limit(120s)
  tab = open_game(address: "/?size=8500")
  for _ in 0..3 { tab.press("h") }
  throw_and_skip(tab)
  expect size(tab) == "8,500" and remarks(tab) == ["Recovered", "Recovered"]
}
