// Page tests of where the focus goes, and so of what Space does, after a button is pressed. Those
// of double clicks are in stray_clicks.tests.
import test_tabs { BrowserTab, css, role, wait }
import ../probes {
  dials, open_game, point_in, press_at, remarks, status, tab_to, throw_and_skip_by_space,
}

with test_tabs

test "Space throws after a click on Hint, and takes no second hint" {
  tab = open_game()
  tab.click("Hint")
  tab.press("space")
  expect tab.texts(css("#go")) == ["Skip to the end"]
    and dials(tab) == ["3°", "45°", "50%", "7,500"]
  tab.press("space")
  expect remarks(tab) == ["Recovered", "Recovered"]
  tab.click("Aim again")
  expect status(tab) == "The chemist's notes say: position 3°."
}

test "Space throws after a click on a dial's button, and doesn't turn the dial again" {
  tab = open_game()
  tab.click("Increase angle")
  tab.press("space")
  expect dials(tab) == ["0°", "46°", "50%", "7,500"]
    and tab.texts(css("#go")) == ["Skip to the end"]
}

test "Hint keeps Space if it was reached by Tab" {
  tab = open_game()
  tab_to(tab, "Hint")
  tab.press("space")
  expect status(tab) == "The chemist's notes say: position 3°."
  tab.press("space")
  expect status(tab) == "The chemist's notes say: position 3°, angle 45°."
}

// Space has to move the game on by one stage, and change nothing else.
fn expect_space_to_go(tab: BrowserTab) {
  stages: List<Text> = ["Throw the drop", "Skip to the end", "Aim again"]
  stage = stages.find(tab.texts(css("#go"))[0]) else panic("that isn't a stage")
  before = (tab.texts(css("h2, .reading")), tab.is_visible("Turn the sound off"))
  tab.press("space")
  expect tab.texts(css("#go")) == [stages[(stage + 1) % 3]]
  expect (tab.texts(css("h2, .reading")), tab.is_visible("Turn the sound off")) == before
}

test "Space goes on with the game after a click or a tap on any button, at any stage" {
  set_time_limit(5m)
  is_by_finger = each(false, true)
  stage = each(0..3)
  tab = open_game(has_touch_screen: is_by_finger)

  // The planets' buttons come last this way, so there's a haul when Next planet is needed.
  for index in reverse 0..tab.count(css("button")) {
    tab.press("escape")
    for _ in 0..stage { tab.press("space") }

    // This button would keep Space, if the click left the focus where it was.
    tab.focus(css(".tools button:first-child"))
    box = tab.bounding_boxes(css("button"))[index]
    press_at(tab, point_in(box), is_by_finger: is_by_finger)
    if tab.is_visible(role(:dialog)) {
      if is_by_finger { tab.tap("Close") } else { tab.click("Close") }
    }

    expect_space_to_go(tab)
  }
}

test "once the help is closed, its button keeps Space only if nothing was clicked" {
  set_time_limit(120s)
  (opener, closer) = (each("click", "space"), each("click", "space", "escape"))
  tab = open_game()
  help_button = role(:button, "How to play")
  tab_to(tab, help_button)
  if opener == "click" { tab.click(help_button) } else { tab.press(opener) }
  expect tab.is_visible(role(:dialog))
  for key in ["w", "h"] { tab.press(key) }
  if closer == "click" { tab.click("Close") } else { tab.press(closer) }
  expect dials(tab) == ["0°", "45°", "50%", "7,500"] and tab.is_visible("Throw the drop")

  if opener == "click" or closer == "click" {
    expect_space_to_go(tab)
  } else {
    tab.press("space")
    expect tab.is_visible(role(:dialog))
  }
}

test "Space throws after a click on a toast's button, which lets no keys behind the help" {
  set_time_limit(120s)
  is_help_open = each(false, true)
  tab = open_game()
  tab.press_in("Copy a link to this throw", "space")
  if is_help_open { tab.click("How to play") }
  tab.click("Dismiss")
  if is_help_open {
    tab.press("w")
    expect dials(tab) == ["0°", "45°", "50%", "7,500"]
    tab.click("Close")
  }

  expect_space_to_go(tab)
}

test "a button that was clicked keeps Space once it's reached by Tab" {
  set_time_limit(120s)
  tab = open_game()
  tab.click("Increase angle")
  tab_to(tab, "Increase angle")
  for _ in 0..2 { tab.press("space") }
  expect dials(tab) == ["0°", "48°", "50%", "7,500"] and tab.is_visible("Throw the drop")
}

test "a click doesn't scroll to the button that throws" {
  tab = open_game()
  tab.resize(1000, 150)
  expect tab.bounding_box("Throw the drop").y > 150.0
  for label in ["Turn the sound off", "How to play", "Close"] { tab.click(label) }
  expect tab.bounding_box(css(".bar")).y == 0.0
}

test "by keys alone, Stop and Next planet pass the focus on, and Next planet waits half a second" {
  set_time_limit(120s)
  tab = open_game(address: "/?planet=1&throw=3_45_50")
  tab.click("Throw the drop")
  tab_to(tab, "Stop")
  tab.press("enter")
  expect tab.is_focused("Throw the drop") and remarks(tab)[1] != "Recovered"

  throw_and_skip_by_space(tab)
  tab_to(tab, "Next planet")
  wait(400ms)
  tab.press("enter")
  expect tab.texts(css("h2")) == ["Pebble"] and remarks(tab) == ["Recovered", "Recovered"]

  wait(1s)
  tab.press("enter")
  expect tab.texts(css("h2")) == ["Dumpling"] and dials(tab) == ["0°", "45°", "50%", "9,000"]
  tab.press("space")
  expect tab.texts(css("#go")) == ["Skip to the end"]
}
