// Page tests of the Size dial in free play.
import test_tabs { BrowserTab, css, wait }
import ./probes {
  buy_and_skip, color_at, dials, expect_picture_of, ledger, open_game, purse, remarks, showing,
  status, throw_and_skip,
}
import ./samples { costly_shot, dizzy_button, shot }
import ./worlds/atlas

with test_tabs

fn size(tab: BrowserTab) -> Text { dials(tab)[3] }

test "a planet starts at its own size, with no purse or price, and the dial stops at its limits" {
  set_time_limit(120s)
  tab = open_game(address: "/?planet=1&throw=0_45_50")
  expect size(tab) == "7,500" and tab.count(css(".purse")) == 0
  throw_and_skip(tab)
  expect ledger(tab)[2..] == ["1,521 cells", "1,824 cells", "466 cells"]
  tab.click("Copy a link to this throw")
  expect (tab.copied() else "").ends_with("/?planet=1&throw=0_45_50")

  tab.click("Onion, best 0 of 5")
  expect size(tab) == "12,000"
  tab.press("e")
  expect size(tab) == "12,000"

  tab.click("Whirligig, best 0 of 4")
  expect size(tab) == "6,500"
  for _ in 0..12 { tab.press("q") }
  expect size(tab) == "1,000"
  tab.press("e")
  tab.click("Increase size")
  expect size(tab) == "2,000" and tab.value("Size") == "2000"
}

test "the notebook, the forecast, the drawn drop and the dig follow the size" {
  set_time_limit(120s)
  tab = open_game(address: "/?planet=1&throw=0_45_50")
  expect remarks(tab)[0] == "Its cave will open" and color_at(tab, "figures", 0, -97).a == 255
  tab.type("Size", "3000")
  wait(500ms)
  expect ledger(tab)[..2] == ["3,000 units", "5 cells wide"] and remarks(tab)[0] == "Buried"
  expect color_at(tab, "figures", 0, -97).a < 255 and color_at(tab, "figures", 0, -95).a == 255

  throw_and_skip(tab)
  expect ledger(tab) == ["0 units", "none wasted", "687 cells", "679 cells", "191 cells"]
  expect remarks(tab) == ["Passage too narrow", "Still sealed in"]
}

test "the size can't be changed mid-dig, outlasts the dig, and clears it away if it's changed" {
  set_time_limit(120s)
  tab = open_game()
  tab.type("Size", "3000")
  tab.click("Throw the drop")
  tab.press("e")
  expect size(tab) == "3,000" and tab.is_disabled("Size")
  tab.click("Skip to the end")
  tab.click("Aim again")
  expect size(tab) == "3,000"

  throw_and_skip(tab)
  tab.press("q")
  expect tab.is_visible("Throw the drop") and ledger(tab)[0] == "2,500 units"
  wait(500ms)
  expect_picture_of(tab, atlas.level(1).planet.ground)
}

test "a size never passes between free play and an expedition, which is left as it was" {
  set_time_limit(120s)
  mine = dizzy_button([costly_shot])
  tab = open_game(address: "/?expedition=9")
  buy_and_skip(tab, costly_shot)
  expect purse(tab) == "80 coins" and size(tab) == "8,000"
  saved = tab.stored(:local, "expedition")

  tab.click("Pebble, best 0 of 2")
  expect size(tab) == "7,500"
  tab.type("Size", "12000")
  tab.click("Throw the drop")
  expect size(tab) == "12,000" and tab.stored(:local, "expedition") == saved

  tab.click("Expedition")
  wait(500ms)
  expect tab.texts(css("h2")) == ["Dizzy Button"]
  expect purse(tab) == "80 coins" and size(tab) == "8,000"
  expect_picture_of(tab, mine.ground)
  tab.back()
  expect showing(tab) == "Pebble 0° 45° 50% 12,000"
}

test "the address and the link end with a size that isn't the planet's own, and add no step" {
  set_time_limit(120s)
  tab = open_game(address: "/?planet=2")
  tab.click("Pebble, best 0 of 2")
  for (units, ending) in [(3000, "&size=3000"), (7500, "")] {
    // The address can't keep up with these, and has to end up with the last.
    for setting in [12_000, 1000, units] { tab.type("Size", "{setting}") }
    tab.click("Copy a link to this throw")
    expect (tab.copied() else "").ends_with("/?planet=1&throw=0_45_50{ending}")
    wait(1s)
    expect tab.address() == "/?planet=1&throw=0_45_50{ending}"
  }

  tab.back()
  expect showing(tab) == "Dumpling 0° 45° 50% 9,000"
}

test "a link's size is dug, and its haul counts toward the best" {
  set_time_limit(120s)
  tab = open_game(address: "/?planet=1&throw=0_45_50&size=6500")
  throw_and_skip(tab)
  expect ledger(tab)[2..] == ["1,345 cells", "1,550 cells", "411 cells"]
  expect remarks(tab) == ["Passage too narrow", "Recovered"]
  expect tab.is_visible("Pebble, best 1 of 2")

  tab.type("Size", "12000")
  throw_and_skip(tab)
  expect ledger(tab)[2..] == ["2,631 cells", "3,319 cells", "546 cells"]
  expect remarks(tab) == ["Dissolved", "Dissolved"] and tab.is_visible("Pebble, best 1 of 2")
}

test "each planet keeps its size for Back, Forward and a reload, and until then for its button" {
  set_time_limit(120s)
  tab = open_game()
  tab.type("Size", "3000")
  tab.click("Dumpling, best 0 of 3")
  expect showing(tab) == "Dumpling 0° 45° 50% 9,000"
  tab.type("Size", "2000")
  wait(1s)
  tab.back()
  expect showing(tab) == "Pebble 0° 45° 50% 3,000"
  tab.forward()
  expect showing(tab) == "Dumpling 0° 45° 50% 2,000"

  is_reloaded = each(false, true)
  if is_reloaded { tab.reload() }
  expect showing(tab) == "Dumpling 0° 45° 50% 2,000"
  tab.click("Pebble, best 0 of 2")
  expect showing(tab)
    == if is_reloaded { "Pebble 0° 45° 50% 7,500" } else { "Pebble 0° 45° 50% 3,000" }
}

test "a size that can't be read is the planet's own, and one that can outlasts a broken throw" {
  set_time_limit(120s)
  tab = open_game(address: "/?planet=2&throw=x&size=2000")
  expect dials(tab) == ["0°", "45°", "50%", "2,000"]
  for text in ["500", "12500", "3250", "-3000", "x", "", "9000"] {
    tab.visit("/?planet=2&throw=10_20_30&size={text}")
    expect showing(tab) == "Dumpling 10° 20° 30% 9,000"
    tab.click("Copy a link to this throw")
    expect (tab.copied() else "").ends_with("/?planet=2&throw=10_20_30")
  }
}

test "a throw and a size dig the same in free play as on an expedition" {
  set_time_limit(120s)
  eaten: List<Text> = ["0 units", "1 wasted", "1,207 cells", "1,231 cells", "266 cells"]
  tab = open_game(address: "/?planet=9&throw=240_-80_80&size=5000")
  throw_and_skip(tab)
  expect ledger(tab) == eaten and remarks(tab) == ["Passage too narrow", "Recovered", "Recovered"]

  tab.visit("/?expedition=9")
  buy_and_skip(tab, shot(240, -80, 80, 5000))
  expect ledger(tab) == eaten and remarks(tab) == ["Passage too narrow", "Sold", "Sold"]

  tab.visit("/?planet=9&throw=240_-80_80")
  expect size(tab) == "9,500"
  throw_and_skip(tab)
  expect ledger(tab)[2..] == ["2,111 cells", "2,354 cells", "536 cells"]
  expect remarks(tab) == ["Recovered", "Recovered", "Dissolved"]
}

test "at an expedition's own planet, each kind of play keeps its size" {
  set_time_limit(120s)
  tab = open_game(address: "/?expedition=9")
  tab.type("Size", "2000")
  tab.visit("/?planet=9&throw=0_45_50&size=11000")
  tab.press("q")
  tab.click("Expedition")
  expect showing(tab) == "Dizzy Button 0° 45° 50% 2,000, Planet 1 of 5, 200 coins, 20 coins"
  tab.press("e")
  wait(1s)
  expect tab.address() == "/?expedition=9"
  tab.back()
  expect showing(tab) == "Dizzy Button 0° 45° 50% 10,500"
  tab.forward()
  expect showing(tab) == "Dizzy Button 0° 45° 50% 2,500, Planet 1 of 5, 200 coins, 25 coins"
}

test "hints name the size that they're for, and the third puts it back if the throw wouldn't win" {
  set_time_limit(120s)
  tab = open_game(address: "/?planet=1&throw=0_45_50&size=3000")
  for _ in 0..2 { tab.click("Hint") }
  expect status(tab) == "The chemist's notes say: position 3°, angle 45°, size 7,500."
  expect size(tab) == "3,000"

  tab.click("Hint")
  expect status(tab) == "The chemist's notes say: position 3°, angle 45°, strength 50%."
  wait(1s)
  expect size(tab) == "7,500" and tab.address() == "/?planet=1&throw=3_45_50"
  throw_and_skip(tab)
  expect remarks(tab) == ["Recovered", "Recovered"]

  tab.type("Size", "12000")
  expect status(tab).ends_with("strength 50%, size 7,500.")
  tab.click("Hint")
  expect size(tab) == "7,500"
}

test "three hints leave a size at which their throw wins too" {
  set_time_limit(120s)
  tab = open_game(address: "/?size=8500")
  for _ in 0..3 { tab.press("h") }
  throw_and_skip(tab)
  expect size(tab) == "8,500" and remarks(tab) == ["Recovered", "Recovered"]
}
