// Page tests of the Size dial in free play.
import test_tabs { BrowserTab, css, wait }
import ./probes {
  buy_and_skip, color_at, dials, expect_picture_of, ledger, open_game, purse, remarks,
  throw_and_skip,
}
import ./trade/mine { Mine, shot }
import ./worlds/atlas

with test_tabs

fn size(tab: BrowserTab) -> Text { dials(tab)[3] }

test "a planet starts at its own size, with no purse or price, and the dial stops at its limits" {
  set_time_limit(120s)
  tab = open_game(address: "/?planet=1&throw=0_45_50")
  expect size(tab) == "7,500" and tab.count(css(".purse")) == 0
  throw_and_skip(tab)
  expect ledger(tab)[2..] == ["1,521 cells", "1,824 cells", "466 cells"]
  tab.click("Copy a link to this throw")
  expect (tab.copied() else "").ends_with("/?planet=1&throw=0_45_50")

  tab.click("Onion, best 0 of 5")
  expect size(tab) == "12,000"
  tab.press("e")
  expect size(tab) == "12,000"

  tab.click("Whirligig, best 0 of 4")
  expect size(tab) == "6,500"
  for _ in 0..12 { tab.press("q") }
  expect size(tab) == "1,000"
  tab.press("e")
  tab.click("Increase size")
  expect size(tab) == "2,000" and tab.value("Size") == "2000"
}

test "the notebook, the forecast, the drawn drop and the dig follow the size" {
  set_time_limit(120s)
  tab = open_game(address: "/?planet=1&throw=0_45_50")
  expect remarks(tab)[0] == "Its cave will open" and color_at(tab, "figures", 0, -97).a == 255
  tab.type("Size", "3000")
  wait(500ms)
  expect ledger(tab)[..2] == ["3,000 units", "5 cells wide"] and remarks(tab)[0] == "Buried"
  expect color_at(tab, "figures", 0, -97).a < 255 and color_at(tab, "figures", 0, -95).a == 255

  throw_and_skip(tab)
  expect ledger(tab) == ["0 units", "none wasted", "687 cells", "679 cells", "191 cells"]
  expect remarks(tab) == ["Passage too narrow", "Still sealed in"]
}

test "the size can't be changed mid-dig, outlasts the dig, and clears it away if it's changed" {
  set_time_limit(120s)
  tab = open_game()
  tab.type("Size", "3000")
  tab.click("Throw the drop")
  tab.press("e")
  expect size(tab) == "3,000" and tab.is_disabled("Size")
  tab.click("Skip to the end")
  tab.click("Aim again")
  expect size(tab) == "3,000"

  throw_and_skip(tab)
  tab.press("q")
  expect tab.is_visible("Throw the drop") and ledger(tab)[0] == "2,500 units"
  wait(500ms)
  expect_picture_of(tab, atlas.level(1).planet.ground)
}

test "a size never passes between free play and an expedition, which is left as it was" {
  set_time_limit(120s)
  var mine = Mine(atlas.level(9))
  mine.work(shot(100, 50, 70, 12_000))
  tab = open_game(address: "/?expedition=9")
  buy_and_skip(tab, shot(100, 50, 70, 12_000))
  expect purse(tab) == "80 coins" and size(tab) == "8,000"
  saved = tab.stored(:local, "expedition")

  tab.click("Pebble, best 0 of 2")
  expect size(tab) == "7,500"
  tab.type("Size", "12000")
  tab.click("Throw the drop")
  expect size(tab) == "12,000" and tab.stored(:local, "expedition") == saved

  tab.click("Expedition")
  wait(500ms)
  expect tab.texts(css("h2")) == ["Dizzy Button"]
  expect purse(tab) == "80 coins" and size(tab) == "8,000"
  expect_picture_of(tab, mine.ground)
}
