import test_tabs { role }
import ../probes { dials, open_game, purse }

with test_tabs

test "the keys turn the dials, and go on while they're held" {
  tab = open_game()
  for key in ["left", "d", "d", "a", "s"] { tab.press(key) }
  tab.key_down("w")
  tab.key_repeat("w")
  tab.key_repeat("w")
  expect dials(tab) == ["359°", "46°", "52%", "7,500"]
}

test "a slider keeps its arrows, and a button keeps Space" {
  tab = open_game()
  tab.press_in("Strength", "right")
  tab.press_in("Increase angle", "space")
  expect dials(tab) == ["0°", "46°", "51%", "7,500"] and tab.is_visible("Throw the drop")
}

test "holding Space throws just once, and Escape stops the dig" {
  tab = open_game()
  tab.key_down("space")
  tab.key_repeat("space")
  tab.key_up("space")
  expect tab.is_visible("Skip to the end")
  tab.press("escape")
  expect tab.is_visible("Throw the drop")
}

test "holding Enter buys just one drop" {
  tab = open_game(address: "/?expedition=9")
  tab.focus("Throw the drop")
  tab.key_down("enter")
  for _ in 0..6 { tab.key_repeat("enter") }
  expect purse(tab) == "150 coins" and tab.is_visible("Skip to the end")
}

test "the keys do nothing behind the help, and Escape closes it" {
  tab = open_game()
  tab.click("How to play")
  tab.press("w")
  expect tab.is_visible(role(:dialog))
  tab.press("escape")
  expect not tab.is_visible(role(:dialog)) and dials(tab) == ["0°", "45°", "50%", "7,500"]
}

test "the keys can't steer a dig, or throw it away" {
  tab = open_game()
  for key in ["space", "left", "d", "w"] { tab.press(key) }
  expect dials(tab) == ["0°", "45°", "50%", "7,500"] and tab.is_visible("Skip to the end")
}
