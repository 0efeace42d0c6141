// Page tests of double clicks, above all on a button that the first click takes away.
import test_tabs { BrowserTab, css, wait }
import ./probes { buy_and_skip, dials, ledger, open_game, purse, status, throw_and_skip }
import ./trade/mine { shot }

with test_tabs

test "Space throws after a double click on Stop, and takes no hint" {
  tab = open_game(address: "/?planet=2&throw=10_20_30")
  tab.click("Throw the drop")
  tab.double_click("Stop")
  tab.press("space")
  expect tab.is_visible("Skip to the end") and dials(tab) == ["10°", "20°", "30%", "9,000"]
  tab.press("escape")
  expect status(tab).starts_with("Drag on the planet")
}

test "Space throws at the next planet after a double click on Next planet" {
  tab = open_game(address: "/?planet=1&throw=3_45_50")
  throw_and_skip(tab)
  wait(1s)
  tab.double_click("Next planet")
  tab.press("space")
  expect tab.is_visible("Skip to the end") and tab.is_visible("Dumpling")
  expect dials(tab) == ["0°", "45°", "50%", "9,000"]
}

test "Space throws after a double click on Play it afresh, and leaves the size" {
  set_time_limit(120s)
  tab = open_game(address: "/?expedition=9")
  buy_and_skip(tab, shot(100, 50, 70, 12_000))
  buy_and_skip(tab, shot(240, -80, 80, 8000))
  wait(1s)
  tab.double_click("Play it afresh")
  tab.press("space")
  expect tab.is_visible("Skip to the end") and ledger(tab)[0] == "5,000 units"
  expect purse(tab) == "150 coins"
}

// Every button that a click takes away.
table Fleeting   | label: Str {
  stop           | "Stop"
  next_planet    | "Next planet"
  stay           | "Stay"
  leave          | "Leave it"
  keep           | "Keep it"
  abandon        | "Abandon it"
  afresh         | "Play it afresh"
  new_expedition | "New expedition"
  close_help     | "Close"
  dismiss        | "Dismiss"
}

// Plays from nothing saved until the button shows.
fn bring_up(tab: BrowserTab, button: Fleeting) {
  tab.store(:local, "expedition", none)
  is_free_play = button is :stop | :next_planet | :close_help | :dismiss
  tab.visit(if is_free_play { "/?planet=1&throw=3_45_50" } else { "/?expedition=9" })
  match button {
    :stop => tab.press("space")
    :next_planet => for _ in 0..2 { tab.press("space") }
    :stay | :leave => tab.click("Fly on")
    :keep | :abandon => tab.visit("/?expedition=10")
    :afresh | :new_expedition => {
      buy_and_skip(tab, shot(100, 50, 70, 12_000))
      buy_and_skip(tab, shot(240, -80, 80, 8000))
    }
    :close_help => tab.click("How to play")
    :dismiss => tab.click("Copy a link to this throw")
  }

  wait(750ms)
}

test "Space throws after a double click on any button that goes away, wherever on it that is" {
  set_time_limit(2m)
  button = each(Fleeting.all)
  tab = open_game()
  for share in [0.2, 0.8] {
    bring_up(tab, button)
    box = tab.bounding_box(button.label)
    tab.point_at(button.label, share * box.width, share * box.height)
    tab.double_click(button.label)
    before = dials(tab)
    tab.press("space")
    expect tab.texts(css("#go")) == ["Skip to the end"] and dials(tab) == before
  }
}
