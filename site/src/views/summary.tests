import test_tabs { BrowserTab, css, wait }
import ../probes { buy_and_skip, figures, open_game, purse, remarks, set_shot, status }
import ../samples { costly_shot, ruinous_shot, shot }

with test_tabs

fn rows(tab: BrowserTab) -> List<Text> { tab.texts(css(".summary tbody tr")) }

// The spending, the sales, the final purse and the best.
fn totals(tab: BrowserTab) -> List<Text> { tab.texts(css(".summary dd")) }

test "five winning drops end at 695, which stays the best after a worse expedition" {
  set_time_limit(5m)
  tab = open_game(address: "/?expedition=9")
  for (next, coins) in [
    (shot(103, -60, 50, 9500), 285),
    (shot(204, -60, 65, 9500), 370),
    (shot(347, 74, 58, 7500), 435),
    (shot(276, 48, 75, 9500), 540),
    (shot(106, -72, 67, 8500), 695),
  ] {
    buy_and_skip(tab, next)
    expect purse(tab) == "{coins} coins"
    tab.click("Fly on")
  }

  expect rows(tab) == [
    "Dizzy Button 1 95 180",
    "Forgotten Thimble 1 95 180",
    "Damp Radish 1 75 140",
    "Wandering Doorknob 1 95 200",
    "Dizzy Doorknob 1 85 240",
  ]
  expect totals(tab) == ["445 coins", "940 coins", "695 coins", "695 coins"]

  tab.resize(320, 700)
  expect tab.bounding_boxes(css(".summary td")).all(box => box.x + box.width < 300.0)

  tab.click("Play it afresh")
  expect figures(tab) == ["Planet 1 of 5", "200 coins", "50 coins"]
  for _ in 0..5 {
    tab.click("Fly on")
    tab.click("Leave it")
  }

  tab.reload()
  expect status(tab) == "That was the last planet, so the expedition is over."
  expect rows(tab).size == 5 and remarks(tab).all(remark => remark == "Left behind")
  expect totals(tab) == ["0 coins", "0 coins", "200 coins", "695 coins"]
  expect tab.address() == "/?expedition=9" and tab.count(css(".orb[aria-label*='best 0 of']")) == 8
}

test "a dig that ends with an empty purse ends the expedition, but not before it has been watched" {
  set_time_limit(120s)
  tab = open_game(address: "/?expedition=9")
  buy_and_skip(tab, costly_shot)
  set_shot(tab, ruinous_shot)
  tab.click("Throw the drop")
  expect rows(tab).is_empty() and remarks(tab)[2] == "Buried"
  tab.press("space")

  // None of these was meant for the summary.
  tab.click("Play it afresh")
  for key in ["space", "escape", "w", "e"] { tab.press(key) }
  expect remarks(tab) == ["Dissolved", "Dissolved", "Dissolved"]
  expect status(tab) == "The purse can't buy another drop, so the expedition is over."
  expect rows(tab) == ["Dizzy Button 2 200 0"]
  expect totals(tab) == ["200 coins", "0 coins", "0 coins", "0 coins"]

  wait(1s)
  tab.click("New expedition")
  expect figures(tab) == ["Planet 1 of 5", "200 coins", "50 coins"]
  number = tab.texts(css(".purse dt"))[0].strip_prefix("Expedition ") else ""
  expect number != "9" and tab.address() == "/?expedition={number}"
  tab.press("space")
  expect purse(tab) == "150 coins"
}
