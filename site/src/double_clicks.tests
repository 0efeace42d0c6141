// Page tests of double clicks, above all on a button that the first click takes away.
import test_tabs { wait }
import ./probes { buy_and_skip, dials, ledger, open_game, purse, status, throw_and_skip }
import ./trade/mine { shot }

with test_tabs

test "Space throws after a double click on Stop, and takes no hint" {
  tab = open_game(address: "/?planet=2&throw=10_20_30")
  tab.click("Throw the drop")
  tab.double_click("Stop")
  tab.press("space")
  expect tab.is_visible("Skip to the end") and dials(tab) == ["10°", "20°", "30%", "9,000"]
  tab.press("escape")
  expect status(tab).starts_with("Drag on the planet")
}

test "Space throws at the next planet after a double click on Next planet" {
  tab = open_game(address: "/?planet=1&throw=3_45_50")
  throw_and_skip(tab)
  wait(1s)
  tab.double_click("Next planet")
  tab.press("space")
  expect tab.is_visible("Skip to the end") and tab.is_visible("Dumpling")
  expect dials(tab) == ["0°", "45°", "50%", "9,000"]
}

test "Space throws after a double click on Play it afresh, and leaves the size" {
  set_time_limit(120s)
  tab = open_game(address: "/?expedition=9")
  buy_and_skip(tab, shot(100, 50, 70, 12_000))
  buy_and_skip(tab, shot(240, -80, 80, 8000))
  wait(1s)
  tab.double_click("Play it afresh")
  tab.press("space")
  expect tab.is_visible("Skip to the end") and ledger(tab)[0] == "5,000 units"
  expect purse(tab) == "150 coins"
}
