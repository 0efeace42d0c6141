// Helpers for page tests: opening the game, playing it, and reading back its words and its picture.
import test_tabs { BoundingBox, BrowserTab, TestColor, css, open_blank_tab, wait }
import vectors { vec2 }
import ./paint/pen { half_view }
import ./rules/flight { Throw, Vector }
import ./rules/grid { Disc, Spot }
import ./rules/ground { Ground }
import ./rules/shots { Shot }
import ./rules/treasure { Treasure }
import ./samples { costly_shot, ruinous_shot }

// Painting is most of a test's time, so the tab gets few frames.
pub fn open_game(address: Str = "/", has_touch_screen: Bool = false) -> BrowserTab {
  tab = open_blank_tab()
  if has_touch_screen { tab.add_touch_screen() }
  tab.resize(1280, 800)
  tab.set_frame_rate(4)
  tab.visit(address)
  wait(500ms)
  tab
}

pub fn open_phone(address: Str, width: Int = 390, height: Int = 664) -> BrowserTab {
  tab = open_game(address: address, has_touch_screen: true)
  tab.resize(width, height)
  tab
}

// A point in the window, halfway down a box.
pub fn point_in(box: BoundingBox, share_across: F64 = 0.5) -> Vector {
  vec2(box.x + share_across * box.width, box.y + box.height / 2.0)
}

// Clicks or taps whatever is at a point in the window.
pub fn press_at(tab: BrowserTab, point: Vector, is_by_finger: Bool = false) {
  front = css(if tab.count(css("dialog")) > 0 { "dialog" } else { "html" })
  corner = tab.bounding_box(front)
  if is_by_finger {
    tab.finger_down(front, point.x - corner.x, point.y - corner.y)
    tab.finger_up()
  } else {
    tab.point_at(front, point.x - corner.x, point.y - corner.y)
    tab.pointer_down()
    tab.pointer_up()
  }
}

pub fn tab_to(tab: BrowserTab, target: Str) {
  for _ in 0..60 {
    tab.press("tab")
    if tab.is_focused(target) { return }
  }

  panic("Tab never reached it")
}

// Where a point of the planet is, in pixels from the stage's corner.
pub fn pixel_of(tab: BrowserTab, x: F64, y: F64) -> (F64, F64) {
  scale = tab.bounding_box(css(".stage")).width / (2.0 * half_view)
  ((x + half_view) * scale, (y + half_view) * scale)
}

pub fn point_at(tab: BrowserTab, x: F64, y: F64) {
  (left, top) = pixel_of(tab, x, y)
  tab.point_at(css(".stage"), left, top)
}

pub fn color_at(tab: BrowserTab, canvas: Str, x: Int, y: Int) -> TestColor {
  (left, top) = pixel_of(tab, F64(x), F64(y))
  tab.color_at(css("canvas.{canvas}"), left, top)
}

pub fn is_ruby_red(color: TestColor) -> Bool {
  color.a == 255 and color.r > 180 and color.g < 170 and color.b < 190
}

// What a person would take a cell to be, from its color.
pub fn looks_like(tab: BrowserTab, x: Int, y: Int) -> Str {
  opening = color_at(tab, "openings", x, y)
  if opening.a > 0 {
    return if opening.b > 150 { "water" } else { "hollow" }
  }

  rock = color_at(tab, "rock", x, y)
  if rock.a < 255 { return "sky" }
  if rock.g > 170 and rock.r > rock.b {
    "chalk"
  } else if rock.r > rock.b + 70 {
    "clay"
  } else {
    "iron"
  }
}

// Compares the picture with a ground, at a lattice of cells that are away from any edge.
pub fn expect_picture_of(tab: BrowserTab, ground: Ground) {
  var compared = 0
  for y in -78..=78 by 13 {
    for x in -78..=78 by 13 {
      cell = ground.at(Spot { x, y })
      if (Disc { center: Spot { x, y }, reach: 5 }).spots().any(spot => ground.at(spot) != cell) {
        continue
      }

      expect (x, y, looks_like(tab, x, y)) == (x, y, cell.name)
      compared += 1
    }
  }

  expect compared > 80
}

pub fn dials(tab: BrowserTab) -> List<Text> { tab.texts(css(".dial .reading")) }
pub fn size(tab: BrowserTab) -> Text { dials(tab)[3] }
pub fn remarks(tab: BrowserTab) -> List<Text> { tab.texts(css(".treasures .remark")) }
pub fn status(tab: BrowserTab) -> Text { tab.texts(css(".throwing [role=status]")).join("") }

pub fn set_dials(tab: BrowserTab, throw: Throw) {
  tab.type("Position", "{throw.stand}")
  tab.type("Angle", "{throw.angle}")
  tab.type("Strength", "{throw.strength}")
}

pub fn throw_and_skip(tab: BrowserTab) {
  tab.click("Throw the drop")
  tab.click("Skip to the end")
}

pub fn throw_and_skip_by_space(tab: BrowserTab) {
  for _ in 0..2 { tab.press("space") }
}

// The number on the tag beside a treasure's home, if there's one. Only a 2 has a stroke at the
// upper right, so this tells just that from a 1.
pub fn tag_of(tab: BrowserTab, treasure: Treasure) -> Int? {
  offset = 0.7 * (F64(treasure.kind.reach).sqrt() + 5.0)
  colors = [(-2.6, 0.0), (2.6, 0.0), (1.05, -1.0)].map(((x, y)) => {
    (left, top) =
      pixel_of(tab, F64(treasure.home.x) + offset + x, F64(treasure.home.y) - offset + y)
    tab.color_at(css("canvas.figures"), left, top)
  })

  if colors[..2].any(color => color != TestColor { r: 255, g: 255, b: 255, a: 255 }) { return none }
  if colors[2].g < 128 { 2 } else { 1 }
}

pub fn ledger(tab: BrowserTab) -> List<Text> { tab.texts(css(".ledger p > *, .ledger dd")) }

// Which planet of an expedition this is, the purse, and the drop's price.
pub fn figures(tab: BrowserTab) -> List<Text> { tab.texts(css(".purse dd")) }
pub fn purse(tab: BrowserTab) -> Text { figures(tab)[1] }

// The planet's name and the dials, and on an expedition its figures.
pub fn showing(tab: BrowserTab) -> Text {
  planet_and_dials = (tab.texts(css(".notebook h2")) + dials(tab)).join(" ")
  ([planet_and_dials] + figures(tab)).join(", ")
}

pub fn set_shot(tab: BrowserTab, shot: Shot) {
  set_dials(tab, shot.throw)
  tab.type("Size", "{shot.size}")
}

pub fn buy_and_skip(tab: BrowserTab, shot: Shot) {
  set_shot(tab, shot)
  throw_and_skip(tab)
}

// Takes expedition 9 from its start to its summary.
pub fn empty_the_purse(tab: BrowserTab) {
  for shot in [costly_shot, ruinous_shot] { buy_and_skip(tab, shot) }
}

// All that's said of the game, where the sliders are, and all that a reload would bring back.
pub fn everything(tab: BrowserTab) -> List<Text> {
  [tab.screen(), tab.stored(:local, "expedition") else ""]
}
