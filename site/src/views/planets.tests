import test_tabs { css, wait }
import ../probes { dials, looks_like, open_game, remarks }

with test_tabs

test "choosing a planet in the middle of a dig starts afresh there" {
  tab = open_game()
  tab.type("Angle", "10")
  tab.click("Throw the drop")
  wait(1s)
  tab.click("Dumpling, best 0 of 3")
  wait(500ms)
  expect tab.texts(css("h2")) == ["Dumpling"] and remarks(tab).size == 3
  expect tab.is_focused("Throw the drop") and dials(tab) == ["0°", "45°", "50%", "9,000"]
  expect looks_like(tab, 0, 0) == "chalk" and looks_like(tab, 0, -45) == "clay"
}

test "the dice give a new planet each time" {
  tab = open_game()
  tab.click("An uncharted planet")
  first = tab.texts(css("hgroup p"))
  expect first[0].starts_with("Uncharted planet number") and remarks(tab).size >= 2
  tab.click("An uncharted planet")
  expect tab.texts(css("hgroup p")) != first
}
