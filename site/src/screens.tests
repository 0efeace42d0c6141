// Page tests of what shows without scrolling when a planet opens.
import test_tabs { BoundingBox, BrowserTab, css }
import ./probes { open_game }

with test_tabs

fn is_within(box: BoundingBox, width: Int, height: Int) -> Bool {
  box.x >= 0.0
    and box.y >= 0.0
    and box.x + box.width <= F64(width)
    and box.y + box.height <= F64(height)
}

// The planet, the button that throws and any purse and price are all there, and none is on another.
fn expect_first_screen(tab: BrowserTab, width: Int, height: Int) {
  boxes = tab.bounding_boxes(css(".stage, #go, .purse"))
  for index, box in boxes {
    expect (width, height, index, is_within(box, width, height)) == (width, height, index, true)
    expect not boxes[..index].any(other => other.overlaps(box))
  }

  expect boxes[0].width >= 200.0
}

test "the planet, the button that throws, the purse and the price show on phones and laptops" {
  set_time_limit(120s)
  address = each("/?planet=1", "/?planet=8", "/?expedition=9", "/?expedition=10")
  is_laptop = each(false, true)
  tab = open_game(address: address, has_touch_screen: not is_laptop)
  screens: List<(Int, Int)> = if is_laptop {
    [(1366, 620)]
  } else {
    [
      (320, 553), (375, 553), (390, 664), (568, 260), (640, 280), (844, 340), (932, 430),
      (1024, 690),
    ]
  }

  for (width, height) in screens {
    tab.resize(width, height)
    expect_first_screen(tab, width, height)
    if address.contains("expedition") {
      expect tab.texts(css(".purse dd"))[1..] == ["200 coins", "50 coins"]
    }
  }
}
