// Page tests of buying drops and selling treasure. Expedition 9 starts at Dizzy Button, which has
// an ammonite and two pearls.
import test_tabs { BrowserTab, becomes_true, css, role, wait }
import ./probes {
  buy_and_skip, dials, expect_picture_of, figures, ledger, open_game, purse, remarks, set_shot,
  status, tag_of,
}
import ./samples { costly_shot, dizzy_button, shot }
import ./worlds/atlas

with test_tabs

fn set_out() -> BrowserTab { open_game(address: "/?expedition=9") }

test "an expedition starts with 200 coins, gives each treasure's worth, and has no hints" {
  tab = set_out()
  expect figures(tab) == ["Planet 1 of 5", "200 coins", "50 coins"]
  expect tab.texts(css("h2")) == ["Dizzy Button"] and ledger(tab)[0] == "5,000 units"
  expect tab.texts(css(".treasures .coins")) == ["100 coins", "40 coins", "40 coins"]
  tab.press("h")
  expect dials(tab) == ["0°", "45°", "50%", "5,000"]
    and tab.texts(css(".buttons button")) == ["Throw the drop", "Fly on"]
}

test "a second drop brings water to a stranded pearl, as its forecast says" {
  set_time_limit(120s)
  tab = set_out()
  buy_and_skip(tab, shot(330, -70, 40, 5000))
  expect remarks(tab) == ["Still sealed in", "Still sealed in", "No water reached it"]
  expect purse(tab) == "150 coins"

  // This drop goes nowhere near the pearl or a spring, so it's the old tunnel that opens the cave.
  set_shot(tab, shot(0, 0, 0, 1000))
  expect remarks(tab)[2] == "Will open, no water so far"

  set_shot(tab, shot(190, 20, 0, 1000))
  expect remarks(tab)[2] == "Its cave will open"
  tab.click("Throw the drop")
  expect becomes_true(30s, () => remarks(tab)[2] == "Floating up")
  expect purse(tab) == "140 coins"
  expect becomes_true(30s, () => remarks(tab)[2] == "Sold")
  expect purse(tab) == "180 coins" and ledger(tab)[2..] == ["169 cells", "213 cells", "81 cells"]
  wait(500ms)
  expect status(tab) == "You sold 1 treasure for 40 coins."
}

test "a reload changes nothing, and no drop is sold once the last treasure has been" {
  set_time_limit(120s)
  mine = dizzy_button([shot(240, -80, 80, 5000)])
  tab = set_out()
  buy_and_skip(tab, shot(240, -80, 80, 5000))
  expect remarks(tab) == ["Passage too narrow", "Sold", "Sold"] and purse(tab) == "230 coins"
  notebook = tab.texts(css(".notebook"))
  tab.reload()
  wait(500ms)
  expect tab.texts(css(".notebook")) == notebook
  expect_picture_of(tab, mine.ground)

  set_shot(tab, shot(260, 0, 10, 5000))
  tab.reload()
  wait(500ms)
  expect dials(tab) == ["260°", "0°", "10%", "5,000"] and remarks(tab)[1..] == ["Sold", "Sold"]
  expect_picture_of(tab, mine.ground)
  for _ in 0..6 { tab.press("space") }
  expect ledger(tab) == ["0 units", "1 wasted", "692 cells", "511 cells", "657 cells"]
  expect remarks(tab) == ["Sold", "Sold", "Sold"] and purse(tab) == "280 coins"
  expect tab.texts(css("#go")) == ["No treasure left"] and tab.is_disabled("Size")

  tab.click("Fly on")
  expect tab.texts(css("h2")) == ["Forgotten Thimble"]
  expect figures(tab) == ["Planet 2 of 5", "280 coins", "50 coins"]
  expect dials(tab) == ["0°", "45°", "50%", "5,000"]
  wait(500ms)
  expect_picture_of(tab, atlas.level(10).planet.ground)
}

test "a throw is final, whether it's escaped, reloaded or left" {
  set_time_limit(120s)
  tab = set_out()
  buy_and_skip(tab, shot(240, -80, 80, 5000))
  set_shot(tab, shot(20, 30, 70, 5000))
  tab.click("Throw the drop")
  wait(250ms)
  expect remarks(tab) == ["Buried", "Sold", "Sold"] and tab.count(css("button", text: "Stop")) == 0
  expect tab.is_disabled("Fly on")
  match each("escape", "reload", "leave") {
    "escape" => tab.press("escape")
    "reload" => tab.reload()
    else => {
      tab.click("Pebble, best 0 of 2")
      expect dials(tab) == ["0°", "45°", "50%", "7,500"] and tab.is_visible("Hint")
      tab.back()
    }
  }

  expect remarks(tab) == ["Dissolved", "Sold", "Sold"] and purse(tab) == "180 coins"
  expect tab.address() == "/?expedition=9"
}

test "the size falls to what the purse can afford, and a pearl keeps its number when the other goes" {
  set_time_limit(120s)
  tab = set_out()
  buy_and_skip(tab, costly_shot)
  expect remarks(tab)[..2] == ["Dissolved", "Dissolved"]
  expect figures(tab)[1..] == ["80 coins", "80 coins"] and dials(tab)[3] == "8,000"
  tab.press("e")
  tab.click("Increase size")
  tab.type("Size", "12000")
  expect dials(tab)[3] == "8,000" and tab.value("Size") == "8000"
  wait(500ms)
  expect atlas.level(9).planet.treasures.map(it => tag_of(tab, it)) == [none, none, some(2)]

  // The purse is empty while this falls, and the dials don't give its end away.
  set_shot(tab, shot(0, 45, 50, 8000))
  tab.click("Throw the drop")
  expect purse(tab) == "0 coins" and dials(tab)[3] == "8,000"
  tab.press("escape")
  expect remarks(tab)[2] == "Sold" and purse(tab) == "40 coins" and dials(tab)[3] == "4,000"
}

test "Fly on asks first if treasure remains" {
  set_time_limit(120s)
  tab = set_out()
  tab.click("Fly on")
  expect tab.has_text(role(:dialog), "Leave Dizzy Button for good?")
  if each(true, false) { tab.click("Stay") } else { tab.press("escape") }
  expect figures(tab)[0] == "Planet 1 of 5"
}

test "Escape clears a finished dig away, and a second one or a reload changes nothing" {
  set_time_limit(120s)
  tab = set_out()
  buy_and_skip(tab, shot(240, -80, 80, 5000))
  for step in ["escape", "escape", "reload"] {
    if step == "reload" { tab.reload() } else { tab.press(step) }
    expect tab.texts(css("#go")) == ["Throw the drop"] and purse(tab) == "230 coins"
    expect dials(tab) == ["240°", "-80°", "80%", "5,000"]
    expect remarks(tab) == ["The drop will hit it", "Sold", "Sold"]
  }
}
