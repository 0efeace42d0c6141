// Page tests of double clicks, and of presses that come just after a dig ends or a button goes
// away.
import test_tabs { BrowserTab, becomes_true, css, role, wait }
import ../probes {
  dials, empty_the_purse, everything, figures, ledger, open_game, open_phone, point_in, press_at,
  purse, set_shot, status, throw_and_skip, throw_and_skip_by_space,
}
import ../samples { shot }

with test_tabs

test "a double click throws the drop without skipping the dig" {
  tab = open_game()
  tab.double_click("Throw the drop")
  expect tab.texts(css("#go")) == ["Skip to the end"]
}

test "a double click on Fly on leaves only one planet, even just after a question was declined" {
  set_time_limit(120s)
  tab = open_game(address: "/?expedition=9")
  tab.click("Fly on")
  if each(true, false) { tab.click("Stay") } else { tab.press("escape") }
  set_shot(tab, shot(103, -60, 50, 9500))
  throw_and_skip_by_space(tab)
  tab.double_click("Fly on")
  expect figures(tab)[0] == "Planet 2 of 5" and not tab.is_visible(role(:dialog))
}

test "Space throws after a double click on Stop, and takes no hint" {
  tab = open_game(address: "/?planet=2&throw=10_20_30")
  tab.click("Throw the drop")
  tab.double_click("Stop")
  tab.press("space")
  expect tab.is_visible("Skip to the end") and dials(tab) == ["10°", "20°", "30%", "9,000"]
  tab.press("escape")
  expect status(tab).starts_with("Drag on the planet")
}

test "Space throws at the next planet after a double click on Next planet" {
  tab = open_game(address: "/?planet=1&throw=3_45_50")
  throw_and_skip(tab)
  wait(1s)
  tab.double_click("Next planet")
  tab.press("space")
  expect tab.is_visible("Skip to the end") and tab.is_visible("Dumpling")
  expect dials(tab) == ["0°", "45°", "50%", "9,000"]
}

test "Space throws after a double click on Play it afresh, and leaves the size" {
  set_time_limit(120s)
  tab = open_game(address: "/?expedition=9")
  empty_the_purse(tab)
  wait(1s)
  tab.double_click("Play it afresh")
  tab.press("space")
  expect tab.is_visible("Skip to the end") and ledger(tab)[0] == "5,000 units"
  expect purse(tab) == "150 coins"
}

// Every button that a click takes away.
table Fleeting   | label: Str {
  stop           | "Stop"
  next_planet    | "Next planet"
  stay           | "Stay"
  leave          | "Leave it"
  keep           | "Keep it"
  abandon        | "Abandon it"
  afresh         | "Play it afresh"
  new_expedition | "New expedition"
  close_help     | "Close"
  dismiss        | "Dismiss"
}

// Plays from nothing saved until the button shows.
fn bring_up(tab: BrowserTab, button: Fleeting) {
  tab.store(:local, "expedition", none)
  is_free_play = button is :stop | :next_planet | :close_help | :dismiss
  tab.visit(if is_free_play { "/?planet=1&throw=3_45_50" } else { "/?expedition=9" })
  match button {
    :stop => tab.press("space")
    :next_planet => throw_and_skip_by_space(tab)
    :stay | :leave => tab.click("Fly on")
    :keep | :abandon => tab.visit("/?expedition=10")
    :afresh | :new_expedition => empty_the_purse(tab)
    :close_help => tab.click("How to play")
    :dismiss => tab.click("Copy a link to this throw")
  }

  wait(750ms)
}

test "Space throws after a double click on any button that goes away, wherever on it that is" {
  set_time_limit(2m)
  button = each(Fleeting.all)
  tab = open_game()
  for share in [0.2, 0.8] {
    bring_up(tab, button)
    box = tab.bounding_box(button.label)
    tab.point_at(button.label, share * box.width, share * box.height)
    tab.double_click(button.label)
    before = dials(tab)
    tab.press("space")
    expect tab.texts(css("#go")) == ["Skip to the end"] and dials(tab) == before
  }
}

// Returns where the button was.
fn press_twice(tab: BrowserTab, button: Str, is_by_finger: Bool) -> Vector {
  point = point_in(tab.bounding_box(button))
  if is_by_finger {
    for _ in 0..2 { press_at(tab, point, is_by_finger: is_by_finger) }
  } else {
    tab.double_click(button)
  }

  point
}

test "a double click or tap on the answer to a question doesn't aim, but a later press does" {
  set_time_limit(120s)
  is_by_finger = each(false, true)
  tab = open_game(address: "/?expedition=9", has_touch_screen: is_by_finger)
  if is_by_finger { tab.resize(412, 839) }
  set_shot(tab, shot(240, -80, 80, 5000))
  for answer in ["Stay", "Keep it"] {
    if answer == "Stay" { tab.click("Fly on") } else { tab.visit("/?expedition=10") }
    _ = press_twice(tab, answer, is_by_finger)
    expect dials(tab) == ["240°", "-80°", "80%", "5,000"]
    tab.reload()
    expect dials(tab) == ["240°", "-80°", "80%", "5,000"]
  }

  tab.click("Fly on")
  point = press_twice(tab, "Leave it", is_by_finger)
  expect tab.is_visible("Forgotten Thimble") and dials(tab) == ["0°", "45°", "50%", "5,000"]
  wait(1s)
  press_at(tab, point, is_by_finger: is_by_finger)
  expect dials(tab) != ["0°", "45°", "50%", "5,000"]
}

test "a button that stays counts both clicks, or both taps" {
  set_time_limit(120s)
  is_by_finger = each(false, true)
  tab = open_game(address: "/?planet=2&throw=10_20_30", has_touch_screen: is_by_finger)
  if is_by_finger { tab.resize(412, 839) }
  _ = press_twice(tab, "Increase strength", is_by_finger)
  expect dials(tab) == ["10°", "20°", "32%", "9,000"]
  _ = press_twice(tab, "Hint", is_by_finger)
  expect dials(tab) == ["70°", "-55°", "32%", "9,000"]
}

test "for half a second after any button goes away, a press where it was changes nothing" {
  set_time_limit(2m)
  (button, is_by_finger) = (each(Fleeting.all), each(false, true))
  tab = open_game(has_touch_screen: is_by_finger)
  bring_up(tab, button)
  point = point_in(tab.bounding_box(button.label))
  press_at(tab, point, is_by_finger: is_by_finger)
  expect not tab.is_visible(button.label)
  after_one = everything(tab)

  // A hand is never quite still.
  for (pause, right, down) in [(0ms, 0.0, 0.0), (240ms, 9.0, -9.0), (240ms, -9.0, 9.0)] {
    wait(pause)
    press_at(tab, point + vec2(right, down), is_by_finger: is_by_finger)
    expect everything(tab) == after_one
  }

  tab.press("space")
  expect tab.texts(css("#go")) == ["Skip to the end"]
}

test "a press acts as usual once that half second is over, and at once if it's somewhere else" {
  set_time_limit(120s)
  is_by_finger = each(false, true)
  tab = open_game(address: "/?expedition=9", has_touch_screen: is_by_finger)
  for (pause, right) in [(510ms, 0.0), (0ms, -60.0)] {
    tab.click("Fly on")
    point = point_in(tab.bounding_box("Stay"))
    before = dials(tab)
    press_at(tab, point, is_by_finger: is_by_finger)
    wait(pause)
    press_at(tab, point + vec2(right, 0.0), is_by_finger: is_by_finger)
    expect dials(tab) != before
  }
}

test "a double click or tap outside the help closes it, and doesn't aim or move a slider" {
  set_time_limit(120s)
  is_by_finger = each(false, true)
  tab = open_game(has_touch_screen: is_by_finger)
  for (target, share) in [(css(".stage"), 0.1), ("Strength", 0.9)] {
    point = point_in(tab.bounding_box(target), share_across: share)
    tab.click("How to play")
    for _ in 0..2 { press_at(tab, point, is_by_finger: is_by_finger) }
    expect not tab.is_visible("Close") and dials(tab) == ["0°", "45°", "50%", "7,500"]
    expect tab.value("Strength") == "50"
  }
}

test "a slow double tap on Aim again doesn't buy a drop" {
  tab = open_phone("/?expedition=9", width: 412, height: 839)
  throw_and_skip_by_space(tab)
  point = point_in(tab.bounding_box("Aim again"))
  press_at(tab, point, is_by_finger: true)
  wait(450ms)
  press_at(tab, point, is_by_finger: true)
  expect tab.is_visible("Throw the drop")
}

test "a double click or tap on a button that opens a dialog leaves it open" {
  set_time_limit(120s)
  is_by_finger = each(false, true)
  tab = open_game(address: "/?expedition=9", has_touch_screen: is_by_finger)
  if is_by_finger { tab.resize(390, 664) }
  _ = press_twice(tab, "Fly on", is_by_finger)
  expect tab.has_text(role(:dialog), "Leave Dizzy Button for good?")

  tab.visit("/?planet=1")
  _ = press_twice(tab, "How to play", is_by_finger)
  expect tab.is_visible(css(".help"))
}

test "a click on Stop that comes a moment late doesn't leave the planet" {
  set_time_limit(120s)
  (delay, planet) = each((250ms, "Pebble"), (1s, "Dumpling"))
  tab = open_game()
  tab.click("Throw the drop")
  stop_box = tab.bounding_box("Stop")
  expect becomes_true(30s, () => status(tab) == "You recovered 1 of 2 treasures.")
  wait(delay)
  press_at(tab, point_in(stop_box))
  wait(1s)
  expect tab.texts(css("h2")) == [planet]
}

test "no click where Stop was leaves the planet for half a second, after any dig on any screen" {
  set_time_limit(120s)
  (width, height) = each((1280, 800), (390, 800))

  // These recover none, one and all of the treasures.
  tab = open_game(address: each("/?planet=4&throw=58_50_55", "/", "/?throw=3_45_50"))
  planet = tab.texts(css("h2"))
  tab.resize(width, height)
  for (delay, share_across) in [(0ms, 0.1), (250ms, 0.9), (480ms, 0.5)] {
    for key in ["escape", "space"] { tab.press(key) }
    stop_box = tab.bounding_box("Stop")
    tab.press("space")
    expect tab.is_visible("Aim again")
    wait(delay)
    press_at(tab, point_in(stop_box, share_across: share_across))
    wait(750ms)
    expect tab.texts(css("h2")) == planet
  }
}

test "the summary's buttons wait half a second after a dig, but not after a reload" {
  set_time_limit(120s)
  button = each("Play it afresh", "New expedition")
  is_reloaded = each(false, true)
  tab = open_game(address: "/?expedition=9")
  empty_the_purse(tab)
  for pause in [0ms, 240ms] {
    wait(pause)
    tab.press_in(button, "enter")
    expect purse(tab) == "0 coins"
  }

  if is_reloaded { tab.reload() } else { wait(270ms) }
  tab.press_in(button, "enter")
  expect purse(tab) == "200 coins"
}
