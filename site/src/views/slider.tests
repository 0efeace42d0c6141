// Page tests of a finger on a slider, which may be there to set it or just to scroll the page.
import random
import test_tabs { BrowserTab, css, wait }
import vectors { vec2 }
import ../probes {
  dials, everything, figures, open_phone, point_in, press_at, purse, remarks, set_shot,
  throw_and_skip,
}
import ../rules/flight { bearing }
import ../samples { shot }

with test_tabs

// Puts a finger this share of the way along a slider, and moves it to each offset from there.
fn touch(tab: BrowserTab, slider: Str, share: F64, path: [(F64, F64)]) {
  box = tab.bounding_box(slider)
  (x, y) = (share * box.width, box.height / 2.0)
  tab.finger_down(slider, x, y)
  for (right, down) in path {
    // The slider moves as the page scrolls.
    tab.finger_move(slider, x + right, y + down + box.y - tab.bounding_box(slider).y)
  }
}

fn swipe(tab: BrowserTab, slider: Str, share: F64, path: [(F64, F64)]) {
  touch(tab, slider, share, path)
  tab.finger_up()
  wait(1s)
}

fn scrolled(tab: BrowserTab) -> F64 { -tab.bounding_box(css(".bar")).y }

fn scroll_back(tab: BrowserTab) {
  tab.scroll_by(css(".buttons"), 0.0, -1000.0)
  expect scrolled(tab) == 0.0
}

test "a swipe up from a slider scrolls the page, and leaves an expedition's throw and price" {
  set_time_limit(120s)
  tab = open_phone("/?expedition=9")
  set_shot(tab, shot(240, -80, 80, 5000))
  for (slider, share) in [("Angle", 0.5), ("Size", 0.9)] {
    swipe(tab, slider, share, [(0.0, -120.0)])
    expect scrolled(tab) > 0.0
    scroll_back(tab)
  }

  for _ in 0..2 {
    expect dials(tab) == ["240°", "-80°", "80%", "5,000"] and figures(tab)[2] == "50 coins"
    tab.reload()
  }

  throw_and_skip(tab)
  expect remarks(tab)[1..] == ["Sold", "Sold"] and purse(tab) == "230 coins"
}

test "a swipe leaves a finished dig, while a tap or a drag sets the slider and clears it away" {
  set_time_limit(120s)
  tab = open_phone("/?planet=1&throw=3_45_50")
  throw_and_skip(tab)
  swipe(tab, "Angle", 0.5, [(0.0, -120.0)])
  expect scrolled(tab) > 0.0 and remarks(tab) == ["Recovered", "Recovered"]
  expect tab.is_visible("Aim again") and tab.address() == "/?planet=1&throw=3_45_50"

  tab.tap("Angle")
  expect dials(tab)[1] == "0°" and tab.is_visible("Throw the drop")

  // The dial follows the finger, and doesn't wait for it to be lifted.
  touch(tab, "Angle", 0.5, [(-100.0, 0.0)])
  expect dials(tab)[1] == "-80°"
  tab.finger_up()
  expect dials(tab)[1] == "-80°" and tab.value("Angle") == "-80"
}

const sliders: List<Text> = ["Position", "Angle", "Strength", "Size"]

test "any swipe that scrolls the page changes nothing, wherever on a dial it starts or goes" {
  set_time_limit(3m)
  (address, seed) = each(("/?planet=1&throw=3_45_50", 1), ("/?expedition=9", 2))
  var rng = random.new(seed)
  tab = open_phone(address)
  throw_and_skip(tab)
  before = everything(tab)
  for target in sliders + ["Decrease angle", "Increase size"] {
    // At 45°, the browser both scrolls and slides.
    for (right, down) in [(0.0, -40.0), (40.0, -40.0), (-40.0, -40.0), (-25.0, -40.0)] {
      wobble = 8.0 * (rng.float() - 0.5)
      onward = bearing(180.0 * (rng.float() - 0.5)) * 60.0
      path = [(wobble, 0.0), (0.0, 0.0), (right, down), (right + onward.x, down + onward.y)]
      swipe(tab, target, 0.05 + 0.9 * rng.float(), path)
      expect scrolled(tab) > 0.0 and everything(tab) == before
      scroll_back(tab)
    }
  }
}

test "a tap or a drag along any slider sets it as a mouse does, even straight after a swipe" {
  set_time_limit(3m)
  var rng = random.new(3)
  tab = open_phone("/")
  for slider in sliders {
    box = tab.bounding_box(slider)
    for length in [0.0, 30.0, -25.0] {
      swipe(tab, slider, 0.0, [(0.0, -60.0)])
      scroll_back(tab)
      share = 0.4 + 0.3 * rng.float()
      swipe(tab, slider, share, if length == 0.0 { [] } else { [(length, 5.0)] })
      by_finger = dials(tab)

      // The slider takes keys again too. This also moves its thumb out from under the mouse.
      tab.press_in(slider, "home")
      expect dials(tab) != by_finger and scrolled(tab) == 0.0
      press_at(tab, point_in(box, share_across: share) + vec2(length, 0.0))
      expect dials(tab) == by_finger
    }
  }
}

test "a slanting drag that ends where the thumb was leaves it there" {
  tab = open_phone("/?throw=0_-80_50")
  swipe(tab, "Angle", 0.5, [(-100.0, -70.0)])
  expect scrolled(tab) == 0.0 and dials(tab)[1] == "-80°" and tab.value("Angle") == "-80"
}

test "a drag along a slider that the browser interrupts is undone" {
  tab = open_phone("/")
  touch(tab, "Angle", 0.5, [(-100.0, 0.0)])
  tab.cancel_touch()
  expect dials(tab)[1] == "45°" and tab.value("Angle") == "45"
}
