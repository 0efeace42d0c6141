import test_tabs { BrowserTab, css, wait }
import ../probes { color_at, dials, open_game, pixel_of }

with test_tabs

fn point_at(tab: BrowserTab, x: F64, y: F64) {
  (left, top) = pixel_of(tab, x, y)
  tab.point_at(css(".stage"), left, top)
}

test "a drag on the planet aims, and the pointer is ignored once it's lifted" {
  tab = open_game()
  point_at(tab, 20.0, 20.0)
  tab.pointer_down()
  point_at(tab, 0.0, -61.0)
  tab.pointer_up()
  point_at(tab, 30.0, 30.0)
  expect dials(tab) == ["0°", "0°", "40%"]
}

test "a drag in the sky walks the chemist, and takes the drop with her" {
  tab = open_game()
  point_at(tab, 0.0, 100.0)
  tab.pointer_down()
  point_at(tab, -100.0, 0.0)
  tab.pointer_up()
  wait(500ms)
  expect dials(tab) == ["270°", "45°", "50%"]
  expect color_at(tab, "figures", -93, 0).g == 255
}

test "a press during a dig changes nothing" {
  tab = open_game()
  tab.click("Throw the drop")
  point_at(tab, 0.0, 100.0)
  tab.pointer_down()
  tab.pointer_up()
  expect dials(tab) == ["0°", "45°", "50%"] and tab.is_visible("Skip to the end")
}

test "a second finger is ignored, and an interrupted drag is undone" {
  tab = open_game(has_touch_screen: true)
  (left, top) = pixel_of(tab, 0.0, -61.0)
  tab.finger_down(css(".stage"), left, top)
  tab.finger_down(css(".stage"), left + 100.0, top + 100.0, finger: 2)
  expect dials(tab) == ["0°", "0°", "40%"]
  tab.cancel_touch()
  expect dials(tab) == ["0°", "45°", "50%"]
}

// If something takes the button's release, the browser says only that the capture is over.
test "a drag ends even if its release is never heard" {
  tab = open_game()
  point_at(tab, 0.0, -61.0)
  tab.pointer_down()
  tab.fire_event(css(".stage"), "lostpointercapture")
  point_at(tab, 30.0, 30.0)
  expect dials(tab) == ["0°", "0°", "40%"]
}
