import test_tabs { BrowserTab, css, role, wait }
import ../probes { dials, open_game, pixel_of, remarks, status }

with test_tabs

test "the keys turn the dials, and go on while they're held" {
  tab = open_game()
  for key in ["left", "d", "d", "a", "s"] { tab.press(key) }
  tab.key_down("w")
  tab.key_repeat("w")
  tab.key_repeat("w")
  expect dials(tab) == ["359°", "46°", "52%"]
}

test "a slider keeps its arrows, and a button keeps Space" {
  tab = open_game()
  tab.press_in("Strength", "right")
  tab.press_in("Increase angle", "space")
  expect dials(tab) == ["0°", "46°", "51%"] and tab.is_visible("Throw the drop")
}

test "holding Space throws just once, and Escape stops the dig" {
  tab = open_game()
  tab.key_down("space")
  tab.key_repeat("space")
  tab.key_up("space")
  expect tab.is_visible("Skip to the end")
  tab.press("escape")
  expect tab.is_visible("Throw the drop")
}

test "a hint isn't spent during a dig" {
  tab = open_game()
  for key in ["space", "h", "h", "escape", "h"] { tab.press(key) }
  expect tab.is_visible("The chemist's notes say: position 3°.")
}

test "a throw in the middle of a drag ends the drag" {
  tab = open_game()
  (left, top) = pixel_of(tab, 0.0, -61.0)
  tab.point_at(css(".stage"), left, top)
  tab.pointer_down()
  tab.press("space")
  wait(500ms)
  tab.press("space")
  tab.point_at(css(".stage"), left + 50.0, top)
  expect tab.is_visible("Aim again") and dials(tab) == ["0°", "0°", "40%"]
}

test "the keys do nothing behind the help, and Escape closes it" {
  tab = open_game()
  tab.click("How to play")
  tab.press("w")
  expect tab.is_visible(role(:dialog))
  tab.press("escape")
  expect not tab.is_visible(role(:dialog)) and dials(tab) == ["0°", "45°", "50%"]
}

test "the keys can't steer a dig, or throw it away" {
  tab = open_game()
  for key in ["space", "left", "d", "w"] { tab.press(key) }
  expect dials(tab) == ["0°", "45°", "50%"] and tab.is_visible("Skip to the end")
}

test "Space throws after a click on Hint, and takes no second hint" {
  tab = open_game()
  tab.click("Hint")
  tab.press("space")
  expect tab.texts(css("#go")) == ["Skip to the end"] and dials(tab) == ["3°", "45°", "50%"]
  tab.press("space")
  expect remarks(tab) == ["Recovered", "Recovered"]
  tab.click("Aim again")
  expect status(tab) == "The chemist's notes say: position 3°."
}

test "Space throws after a click on a dial's button, and doesn't turn the dial again" {
  tab = open_game()
  tab.click("Increase angle")
  tab.press("space")
  expect dials(tab) == ["0°", "46°", "50%"] and tab.texts(css("#go")) == ["Skip to the end"]
}

fn tab_to(tab: BrowserTab, target: Str) {
  for _ in 0..60 {
    tab.press("tab")
    if tab.is_focused(target) { return }
  }

  panic("Tab never reached it")
}

test "Hint keeps Space if it was reached by Tab" {
  tab = open_game()
  tab_to(tab, "Hint")
  tab.press("space")
  expect status(tab) == "The chemist's notes say: position 3°."
  tab.press("space")
  expect status(tab) == "The chemist's notes say: position 3°, angle 45°."
}
