import test_tabs { BrowserTab, css, wait }
import ../probes { color_at, dials, open_game, pixel_of, point_at }

with test_tabs

test "a drag on the planet aims, and the pointer is ignored once it's lifted" {
  tab = open_game()
  point_at(tab, 20.0, 20.0)
  tab.pointer_down()
  point_at(tab, 0.0, -61.0)
  tab.pointer_up()
  point_at(tab, 30.0, 30.0)
  expect dials(tab) == ["0°", "0°", "40%", "7,500"]
}

test "a drag in the sky walks the chemist, and takes the drop with her" {
  tab = open_game()
  point_at(tab, 0.0, 100.0)
  tab.pointer_down()
  point_at(tab, -100.0, 0.0)
  tab.pointer_up()
  wait(500ms)
  expect dials(tab) == ["270°", "45°", "50%", "7,500"]
  expect color_at(tab, "figures", -93, 0).g == 255
}

test "a press during a dig changes nothing" {
  tab = open_game()
  tab.click("Throw the drop")
  point_at(tab, 0.0, 100.0)
  tab.pointer_down()
  tab.pointer_up()
  expect dials(tab) == ["0°", "45°", "50%", "7,500"] and tab.is_visible("Skip to the end")
}

test "a second finger is ignored, and an interrupted drag is undone" {
  tab = open_game(has_touch_screen: true)
  (left, top) = pixel_of(tab, 0.0, -61.0)
  tab.finger_down(css(".stage"), left, top)
  tab.finger_down(css(".stage"), left + 100.0, top + 100.0, finger: 2)
  expect dials(tab) == ["0°", "0°", "40%", "7,500"]
  tab.cancel_touch()
  expect dials(tab) == ["0°", "45°", "50%", "7,500"]
}

// If something takes the button's release, the browser says only that the capture is over.
test "a drag ends even if its release is never heard" {
  tab = open_game()
  point_at(tab, 0.0, -61.0)
  tab.pointer_down()
  tab.fire_event(css(".stage"), "lostpointercapture")
  point_at(tab, 30.0, 30.0)
  expect dials(tab) == ["0°", "0°", "40%", "7,500"]
}

test "a throw in the middle of a drag ends the drag" {
  tab = open_game()
  (left, top) = pixel_of(tab, 0.0, -61.0)
  tab.point_at(css(".stage"), left, top)
  tab.pointer_down()
  tab.press("space")
  wait(500ms)
  tab.press("space")
  tab.point_at(css(".stage"), left + 50.0, top)
  expect tab.is_visible("Aim again") and dials(tab) == ["0°", "0°", "40%", "7,500"]
}

type Ending = released | released_outside | canceled | capture_lost | thrown

fn end_drag(tab: BrowserTab, ending: Ending) {
  match ending {
    :released => tab.pointer_up()
    :released_outside => {
      tab.point_at(css("h1"), 5.0, 5.0)
      tab.pointer_up()
    }
    :canceled => tab.fire_event(css(".stage"), "pointercancel")
    :capture_lost => tab.fire_event(css(".stage"), "lostpointercapture")
    :thrown => for key in ["space", "escape"] { tab.press(key) }
  }
}

test "the pointer changes the throw while a drag lasts, and not after it, however it ends" {
  set_time_limit(120s)
  ending = each(Ending.released, :released_outside, :canceled, :capture_lost, :thrown)

  // A drag that starts on the planet aims, and one that starts in the sky walks.
  (start_y, dragged) = each((20.0, "0° -45° 100% 7,500"), (100.0, "311° 45° 50% 7,500"))
  tab = open_game()
  point_at(tab, 20.0, start_y)
  tab.pointer_down()
  point_at(tab, -50.0, -43.0)
  expect dials(tab).join(" ") == dragged

  end_drag(tab, ending)
  at_end = dials(tab)
  point_at(tab, 30.0, 30.0)
  expect dials(tab) == at_end
}

test "a finger's drag lasts until it's lifted, and the next finger starts another" {
  tab = open_game(has_touch_screen: true)
  for (from_y, x, y) in [(20.0, 0.0, -61.0), (100.0, -100.0, 0.0)] {
    (from_left, from_top) = pixel_of(tab, 0.0, from_y)
    (left, top) = pixel_of(tab, x, y)
    tab.finger_down(css(".stage"), from_left, from_top)
    tab.finger_move(css(".stage"), left, top)
    tab.finger_up()
  }

  expect dials(tab) == ["270°", "0°", "40%", "7,500"]
}
