// Page tests of what shows without scrolling when a planet opens.
import random
import test_tabs { BoundingBox, BrowserTab, css, wait }
import ./probes { empty_the_purse, open_game, open_phone, status, throw_and_skip_by_space }

with test_tabs

fn is_within(box: BoundingBox, width: Int, height: Int) -> Bool {
  box.x >= 0.0
    and box.y >= 0.0
    and box.x + box.width <= F64(width)
    and box.y + box.height <= F64(height)
}

// The planet, the button that throws and any purse and price are all there, and none is on another.
fn expect_first_screen(tab: BrowserTab, width: Int, height: Int) {
  boxes = tab.bounding_boxes(css(".stage, #go, .purse"))
  for index, box in boxes {
    expect (width, height, index, is_within(box, width, height)) == (width, height, index, true)
    expect not boxes[..index].any(other => other.overlaps(box))
  }

  expect boxes[0].width >= 200.0
}

test "the planet, the button that throws, the purse and the price show on phones and laptops" {
  set_time_limit(120s)
  address = each("/?planet=1", "/?planet=8", "/?expedition=9", "/?expedition=10")
  is_laptop = each(false, true)
  tab = open_game(address: address, has_touch_screen: not is_laptop)
  screens: List<(Int, Int)> = if is_laptop {
    [(1366, 620)]
  } else {
    [
      (320, 553), (375, 553), (390, 664), (568, 260), (640, 280), (844, 340), (932, 430),
      (1024, 690),
    ]
  }

  for (width, height) in screens {
    tab.resize(width, height)
    expect_first_screen(tab, width, height)
    if address.contains("expedition") {
      expect tab.texts(css(".purse dd"))[1..] == ["200 coins", "50 coins"]
    }
  }
}

// A layout is tightest on the smallest screens and just past a size at which it changes. Others are
// drawn too, in case those move.
fn screens_to_try() -> List<(Int, Int)> {
  var rng = random.new(1), screens = List<(Int, Int)>()
  for width in [320, 553] {
    for height in [553, 593, 665] { screens.push((width, height)) }
  }

  for width in [568, 609, 801, 897, 993] {
    for height in [260, 295, 305, 361, 513, 785] { screens.push((width, height)) }
  }

  for _ in 0..8 {
    screens.push((320 + rng.below(233), 553 + rng.below(400)))
    screens.push((568 + rng.below(1000), 260 + rng.below(640)))
  }

  screens
}

test "so they do on any screen that's provided for, with the dials, and the rest can be reached" {
  set_time_limit(4m)

  // These have the most treasures, the longest name and the longest number.
  address = each("/?planet=8", "/?planet=136", "/?expedition=136", "/?expedition=99995")
  has_touch_screen = each(false, true)
  tab = open_game(address: address, has_touch_screen: has_touch_screen)
  for (width, height) in screens_to_try() {
    tab.resize(width, height)
    expect_first_screen(tab, width, height)
    expect not tab.overflows_horizontally(css(".notebook, .purse, .dial"))
    parts = tab.bounding_boxes(css(".notebook > :not(.throwing), .throwing p, .dial, .buttons"))
    for index, part in parts { expect not parts[..index].any(other => other.overlaps(part)) }

    if has_touch_screen and address.contains("expedition") and height < 295 { continue }
    for dial in tab.bounding_boxes(css(".dial")) {
      expect (width, height, is_within(dial, width, height)) == (width, height, true)
    }
  }
}

test "on a phone, the planet and the button that throws are both on the first screen" {
  tab = open_game()
  (width, height) = each((390, 800), (320, 700))
  tab.resize(width, height)
  button = tab.bounding_box("Throw the drop")
  expect not tab.overflows_horizontally(css("html"))
  expect tab.bounding_box(css(".stage")).width == F64(width)
    and button.y + button.height <= F64(height)
}

// A touch screen has taller buttons, and a browser's own bars take some of the height.
test "on a short phone, or one on its side, all four dials and that button are there too" {
  set_time_limit(120s)
  tab = open_game(address: "/?planet=8", has_touch_screen: true)
  for (width, height) in [(390, 664), (360, 640), (375, 553), (320, 568), (667, 320), (932, 430)] {
    tab.resize(width, height)
    expect not tab.overflows_horizontally(css("html, .dial, .reading"))
    expect tab.bounding_box(css(".stage")).width >= 200.0
    for box in tab.bounding_boxes(css(".dial, #go")) { expect box.y + box.height <= F64(height) }
  }
}

test "on a phone, the figures and both buttons are on the first screen, and the treasures come next" {
  set_time_limit(120s)
  (width, height) = each((390, 800), (320, 700), (667, 375))
  tab = open_phone("/?expedition=9", width: width, height: height)
  expect not tab.overflows_horizontally(css("html, .purse"))
  for box in tab.bounding_boxes(css(".set-out, .purse dd, .buttons button")) {
    expect box.y + box.height <= F64(height)
  }

  expect tab.bounding_box(css(".treasures")).y < F64(height) + 20.0
}

test "on a narrow phone, the longest hint doesn't move the button that throws" {
  set_time_limit(120s)
  tab = open_phone("/?planet=6&size=12000", width: 320, height: 568)
  before = tab.bounding_box("Throw the drop").y
  for _ in 0..3 { tab.press("h") }
  expect status(tab).ends_with("position 255°, angle -60°, strength 62%, size 11,000.")
  expect tab.bounding_box("Throw the drop").y == before
}

type Opening = next_planet | fly_on | afresh | back | reload

test "they show however a planet is opened, even if the page had been scrolled" {
  set_time_limit(120s)
  opening = each(Opening.all)
  is_free_play = opening is :next_planet | :back
  tab = open_game(address: if is_free_play { "/?throw=3_45_50" } else { "/?expedition=9" })
  tab.resize(375, 553)
  match opening {
    :next_planet | :back => throw_and_skip_by_space(tab)
    :afresh => empty_the_purse(tab)
    :fly_on | :reload => {}
  }

  tab.scroll_by(css(".buttons"), 0.0, 200.0)
  wait(1s)
  expect tab.bounding_box(css(".stage")).y < 0.0
  match opening {
    :next_planet | :back => tab.click("Next planet")
    :fly_on => for label in ["Fly on", "Leave it"] { tab.click(label) }
    :afresh => tab.click("Play it afresh")
    :reload => tab.reload()
  }

  if opening == :back { tab.back() }
  wait(1s)
  expect_first_screen(tab, 375, 553)
}

test "on a touch screen, the picture takes the room that the dials and any purse leave" {
  set_time_limit(120s)
  (address, widths) = each(
    ("/?planet=1", [205.0, 316.0, 589.0, 212.0, 382.0]),
    ("/?expedition=9", [200.0, 272.0, 534.0, 212.0, 382.0]),
  )
  tab = open_game(address: address, has_touch_screen: true)
  for index, (width, height) in [(375, 553), (390, 664), (768, 950), (568, 260), (932, 430)] {
    tab.resize(width, height)
    expect tab.bounding_box(css(".stage")).width == widths[index]
  }
}
