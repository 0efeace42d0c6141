// Page tests of a finger on a slider, which may be there to set it or just to scroll the page.
import test_tabs { BrowserTab, css, wait }
import ./probes { dials, figures, open_game, purse, remarks, set_shot, throw_and_skip }
import ./trade/mine { shot }

with test_tabs

fn open_phone(address: Str) -> BrowserTab {
  tab = open_game(address: address, has_touch_screen: true)
  tab.resize(390, 664)
  tab
}

// Puts a finger this share of the way along a slider, and moves it to each offset from there.
fn touch(tab: BrowserTab, slider: Str, share: F64, path: [(F64, F64)]) {
  box = tab.bounding_box(slider)
  (x, y) = (share * box.width, box.height / 2.0)
  tab.finger_down(slider, x, y)
  for (right, down) in path {
    // The slider moves as the page scrolls.
    tab.finger_move(slider, x + right, y + down + box.y - tab.bounding_box(slider).y)
  }
}

fn swipe(tab: BrowserTab, slider: Str, share: F64, path: [(F64, F64)]) {
  touch(tab, slider, share, path)
  tab.finger_up()
  wait(1s)
}

fn scrolled(tab: BrowserTab) -> F64 { -tab.bounding_box(css(".bar")).y }

fn scroll_back(tab: BrowserTab) {
  tab.scroll_by(css(".buttons"), 0.0, -1000.0)
  expect scrolled(tab) == 0.0
}

test "a swipe up from a slider scrolls the page, and leaves an expedition's throw and price" {
  set_time_limit(120s)
  tab = open_phone("/?expedition=9")
  set_shot(tab, shot(240, -80, 80, 5000))
  for (slider, share) in [("Angle", 0.5), ("Size", 0.9)] {
    swipe(tab, slider, share, [(0.0, -120.0)])
    expect scrolled(tab) > 0.0
    scroll_back(tab)
  }

  for _ in 0..2 {
    expect dials(tab) == ["240°", "-80°", "80%", "5,000"] and figures(tab)[2] == "50 coins"
    tab.reload()
  }

  throw_and_skip(tab)
  expect remarks(tab)[1..] == ["Sold", "Sold"] and purse(tab) == "230 coins"
}

test "a swipe leaves a finished dig, while a tap or a drag sets the slider and clears it away" {
  set_time_limit(120s)
  tab = open_phone("/?planet=1&throw=3_45_50")
  throw_and_skip(tab)
  swipe(tab, "Angle", 0.5, [(0.0, -120.0)])
  expect scrolled(tab) > 0.0 and remarks(tab) == ["Recovered", "Recovered"]
  expect tab.is_visible("Aim again") and tab.address() == "/?planet=1&throw=3_45_50"

  tab.tap("Angle")
  expect dials(tab)[1] == "0°" and tab.is_visible("Throw the drop")

  // The dial follows the finger, and doesn't wait for it to be lifted.
  touch(tab, "Angle", 0.5, [(-100.0, 0.0)])
  expect dials(tab)[1] == "-80°"
  tab.finger_up()
  expect dials(tab)[1] == "-80°" and tab.value("Angle") == "-80"
}
