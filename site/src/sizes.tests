// Page tests of the Size dial, in each kind of play and between them.
import test_tabs { css, wait }
import ./probes {
  buy_and_skip, color_at, dials, expect_picture_of, figures, ledger, open_game, purse, remarks,
  showing, size, throw_and_skip,
}
import ./samples { costly_shot, dizzy_button, shot }
import ./worlds/atlas

with test_tabs

test "a planet starts at its own size, with no purse or price, and the dial stops at its limits" {
  set_time_limit(120s)
  tab = open_game(address: "/?planet=1&throw=0_45_50")
  expect size(tab) == "7,500" and tab.count(css(".purse")) == 0
  throw_and_skip(tab)
  expect ledger(tab)[2..] == ["1,521 cells", "1,824 cells", "466 cells"]
  tab.click("Copy a link to this throw")
  expect (tab.copied() else "").ends_with("/?planet=1&throw=0_45_50")

  tab.click("Onion, best 0 of 5")
  expect size(tab) == "12,000"
  tab.press("e")
  expect size(tab) == "12,000"

  tab.click("Whirligig, best 0 of 4")
  expect size(tab) == "6,500"
  for _ in 0..12 { tab.press("q") }
  expect size(tab) == "1,000"
  tab.press("e")
  tab.click("Increase size")
  expect size(tab) == "2,000" and tab.value("Size") == "2000"
}

test "on an expedition, the size goes by 500s from 1,000 to 12,000, by its slider, buttons and keys" {
  tab = open_game(address: "/?expedition=9")
  for key in ["e", "e", "q"] { tab.press(key) }
  tab.click("Increase size")
  expect dials(tab)[3] == "6,000" and figures(tab)[2] == "60 coins"
  tab.type("Size", "12000")
  tab.press("e")
  expect dials(tab)[3] == "12,000" and ledger(tab)[0] == "12,000 units"
  tab.type("Size", "1000")
  tab.click("Decrease size")
  expect dials(tab)[3] == "1,000" and figures(tab)[1..] == ["200 coins", "10 coins"]
}

test "the notebook, the forecast, the drawn drop and the dig follow the size" {
  set_time_limit(120s)
  tab = open_game(address: "/?planet=1&throw=0_45_50")
  expect remarks(tab)[0] == "Its cave will open" and color_at(tab, "figures", 0, -97).a == 255
  tab.type("Size", "3000")
  wait(500ms)
  expect ledger(tab)[..2] == ["3,000 units", "5 cells wide"] and remarks(tab)[0] == "Buried"
  expect color_at(tab, "figures", 0, -97).a < 255 and color_at(tab, "figures", 0, -95).a == 255

  throw_and_skip(tab)
  expect ledger(tab) == ["0 units", "none wasted", "687 cells", "679 cells", "191 cells"]
  expect remarks(tab) == ["Passage too narrow", "Still sealed in"]
}

test "the size can't be changed mid-dig, outlasts the dig, and clears it away if it's changed" {
  set_time_limit(120s)
  tab = open_game()
  tab.type("Size", "3000")
  tab.click("Throw the drop")
  tab.press("e")
  expect size(tab) == "3,000" and tab.is_disabled("Size")
  tab.click("Skip to the end")
  tab.click("Aim again")
  expect size(tab) == "3,000"

  throw_and_skip(tab)
  tab.press("q")
  expect tab.is_visible("Throw the drop") and ledger(tab)[0] == "2,500 units"
  wait(500ms)
  expect_picture_of(tab, atlas.level(1).planet.ground)
}

test "a size never passes between free play and an expedition, which is left as it was" {
  set_time_limit(120s)
  mine = dizzy_button([costly_shot])
  tab = open_game(address: "/?expedition=9")
  buy_and_skip(tab, costly_shot)
  expect purse(tab) == "80 coins" and size(tab) == "8,000"
  saved = tab.stored(:local, "expedition")

  tab.click("Pebble, best 0 of 2")
  expect size(tab) == "7,500"
  tab.type("Size", "12000")
  tab.click("Throw the drop")
  expect size(tab) == "12,000" and tab.stored(:local, "expedition") == saved

  tab.click("Expedition")
  wait(500ms)
  expect tab.texts(css("h2")) == ["Dizzy Button"]
  expect purse(tab) == "80 coins" and size(tab) == "8,000"
  expect_picture_of(tab, mine.ground)
  tab.back()
  expect showing(tab) == "Pebble 0° 45° 50% 12,000"
}

test "a link's size is dug, and its haul counts toward the best" {
  set_time_limit(120s)
  tab = open_game(address: "/?planet=1&throw=0_45_50&size=6500")
  throw_and_skip(tab)
  expect ledger(tab)[2..] == ["1,345 cells", "1,550 cells", "411 cells"]
  expect remarks(tab) == ["Passage too narrow", "Recovered"]
  expect tab.is_visible("Pebble, best 1 of 2")

  tab.type("Size", "12000")
  throw_and_skip(tab)
  expect ledger(tab)[2..] == ["2,631 cells", "3,319 cells", "546 cells"]
  expect remarks(tab) == ["Dissolved", "Dissolved"] and tab.is_visible("Pebble, best 1 of 2")
}

test "a throw and a size dig the same in free play as on an expedition" {
  set_time_limit(120s)
  eaten: List<Text> = ["0 units", "1 wasted", "1,207 cells", "1,231 cells", "266 cells"]
  tab = open_game(address: "/?planet=9&throw=240_-80_80&size=5000")
  throw_and_skip(tab)
  expect ledger(tab) == eaten and remarks(tab) == ["Passage too narrow", "Recovered", "Recovered"]

  tab.visit("/?expedition=9")
  buy_and_skip(tab, shot(240, -80, 80, 5000))
  expect ledger(tab) == eaten and remarks(tab) == ["Passage too narrow", "Sold", "Sold"]

  tab.visit("/?planet=9&throw=240_-80_80")
  expect size(tab) == "9,500"
  throw_and_skip(tab)
  expect ledger(tab)[2..] == ["2,111 cells", "2,354 cells", "536 cells"]
  expect remarks(tab) == ["Recovered", "Recovered", "Dissolved"]
}

test "at an expedition's own planet, each kind of play keeps its size" {
  set_time_limit(120s)
  tab = open_game(address: "/?expedition=9")
  tab.type("Size", "2000")
  tab.visit("/?planet=9&throw=0_45_50&size=11000")
  tab.press("q")
  tab.click("Expedition")
  expect showing(tab) == "Dizzy Button 0° 45° 50% 2,000, Planet 1 of 5, 200 coins, 20 coins"
  tab.press("e")
  wait(1s)
  expect tab.address() == "/?expedition=9"
  tab.back()
  expect showing(tab) == "Dizzy Button 0° 45° 50% 10,500"
  tab.forward()
  expect showing(tab) == "Dizzy Button 0° 45° 50% 2,500, Planet 1 of 5, 200 coins, 25 coins"
}
