// Page tests of the one expedition that's kept: its button, its address, and the tabs that share
// it.
import test_tabs { BrowserTab, role, wait }
import ../probes {
  buy_and_skip, dials, empty_the_purse, expect_picture_of, figures, open_game, purse, remarks,
  set_shot, showing, throw_and_skip,
}
import ../samples { costly_shot, dizzy_button, ruinous_shot, shot }
import ../worlds/atlas

with test_tabs

// Expedition 9, after a drop that strands a pearl.
fn under_way() -> BrowserTab {
  tab = open_game(address: "/?expedition=9")
  buy_and_skip(tab, shot(330, -70, 40, 5000))
  tab
}

const kept_one = "Dizzy Button 330° -70° 40% 5,000, Planet 1 of 5, 150 coins, 50 coins"
const fresh_one = "Forgotten Thimble 0° 45° 50% 5,000, Planet 1 of 5, 200 coins, 50 coins"

test "the button begins an expedition in one step, and nothing that's done there adds another" {
  set_time_limit(120s)
  tab = open_game(address: "/?planet=2&throw=10_20_30")
  for key in ["w", "w"] { tab.press(key) }
  tab.click("Expedition")
  address = tab.address()
  expect address.starts_with("/?expedition=")
    and figures(tab)[..2] == ["Planet 1 of 5", "200 coins"]
  tab.press("w")
  tab.press("space")
  tab.click("Expedition")
  expect tab.is_visible("Skip to the end")
  tab.press("escape")
  tab.click("Fly on")
  tab.click("Leave it")
  wait(1s)
  second_planet = showing(tab)
  expect tab.address() == address and figures(tab)[0] == "Planet 2 of 5"

  tab.back()
  expect showing(tab) == "Dumpling 10° 20° 32% 9,000"
  if each(true, false) { tab.forward() } else { tab.click("Expedition") }
  expect showing(tab) == second_planet and tab.address() == address
  tab.click("Dumpling, best 0 of 3")
  expect dials(tab) == ["10°", "20°", "32%", "9,000"]
    and tab.address() == "/?planet=2&throw=10_20_32"
}

test "a link to another expedition asks before it abandons an unfinished one" {
  set_time_limit(120s)
  tab = under_way()
  tab.visit("/?expedition=10")
  expect tab.has_text(role(:dialog), "Abandon expedition 9?")
  (answer, shown, number) = each(("Keep it", kept_one, 9), ("Abandon it", fresh_one, 10))
  tab.click(answer)
  for _ in 0..2 {
    expect showing(tab) == shown and tab.address() == "/?expedition={number}"
    expect not tab.is_visible(role(:dialog))
    tab.reload()
  }
}

test "so does Back, to an expedition that has since been given up" {
  set_time_limit(120s)
  tab = under_way()
  tab.click("Pebble, best 0 of 2")
  other = open_game(address: "/?expedition=10")
  other.click("Abandon it")
  tab.back()
  wait(1s)
  expect tab.has_text(role(:dialog), "Abandon expedition 10?")
  tab.forward()
  expect showing(tab) == "Pebble 0° 45° 50% 7,500" and not tab.is_visible(role(:dialog))
  expect showing(other) == fresh_one
}

test "a finished expedition gives its summary to its own link, and gives way to another unasked" {
  set_time_limit(120s)
  tab = open_game(address: "/?expedition=9")
  empty_the_purse(tab)
  tab.click("Pebble, best 0 of 2")
  tab.back()
  expect tab.is_visible("Play it afresh")
  if each(true, false) { tab.visit("/?expedition=10") } else { tab.click("Expedition") }
  expect figures(tab) == ["Planet 1 of 5", "200 coins", "50 coins"]
    and tab.address() != "/?expedition=9"
  expect not tab.is_visible(role(:dialog))
}

test "an unreadable number gives free play, and free play leaves the expedition alone" {
  set_time_limit(120s)
  tab = under_way()
  saved = tab.stored(:local, "expedition")
  expect saved is not none and tab.stored(:local, "progress") is none
  for number in ["8", "99996", "x"] {
    tab.visit("/?expedition={number}")
    expect showing(tab) == "Pebble 0° 45° 50% 7,500" and tab.is_visible("Hint")
  }

  // This is the expedition's own planet, and it's untouched.
  tab.visit("/?planet=9&throw=103_-60_50")
  tab.press("e")
  throw_and_skip(tab)
  expect remarks(tab) == ["Recovered", "Recovered", "Recovered"]
  expect tab.stored(:local, "expedition") == saved
  tab.click("Expedition")
  expect showing(tab) == kept_one and remarks(tab)[2] == "No water reached it"
  tab.back()
  wait(500ms)
  expect_picture_of(tab, atlas.level(9).planet.ground)
}

test "an expedition's link has only its number" {
  tab = under_way()
  tab.click("Copy a link to this expedition")
  expect (tab.copied() else "").ends_with("/?expedition=9")
}

test "a dial in a second tab doesn't undo a throw in the first" {
  set_time_limit(120s)
  mine = dizzy_button([shot(240, -80, 80, 5000)])
  (first, second) = (open_game(address: "/?expedition=9"), open_game(address: "/?expedition=9"))
  buy_and_skip(first, shot(240, -80, 80, 5000))
  second.click("Increase angle")
  for tab in [first, second] {
    tab.reload()
    wait(500ms)
    expect remarks(tab)[1..] == ["Sold", "Sold"] and purse(tab) == "230 coins"
    expect dials(tab) == ["240°", "-79°", "80%", "5,000"]
    expect_picture_of(tab, mine.ground)
  }
}

test "a dig that's being watched goes on past another tab's dial, but not past its throw" {
  set_time_limit(120s)
  (first, second) = (open_game(address: "/?expedition=9"), open_game(address: "/?expedition=9"))
  set_shot(first, shot(330, -70, 40, 5000))
  first.click("Throw the drop")
  set_shot(second, shot(190, 20, 0, 1000))
  expect first.is_visible("Skip to the end") and dials(first) == ["330°", "-70°", "40%", "5,000"]
  second.click("Throw the drop")
  expect remarks(first)[2] == "Sold" and purse(first) == "180 coins"
}

test "a question is withdrawn if another tab plays first, and every tab follows a new expedition" {
  set_time_limit(120s)
  (first, second) = (under_way(), open_game(address: "/?expedition=9"))
  for tab in [first, second] { tab.click("Fly on") }
  second.click("Leave it")
  expect not first.is_visible(role(:dialog)) and figures(first)[0] == "Planet 2 of 5"

  second.visit("/?expedition=10")
  second.click("Abandon it")
  expect showing(first) == fresh_one and first.address() == "/?expedition=10"
}

test "a logbook that's erased gives free play, and one that's damaged is begun again" {
  set_time_limit(120s)
  tab = under_way()
  tab.store(:local, "expedition", none)
  expect showing(tab) == "Pebble 0° 45° 50% 7,500" and tab.address() == "/?planet=1&throw=0_45_50"
  tab.store(:local, "expedition", `{"expedition":7}`)
  tab.visit("/?expedition=10")
  expect showing(tab) == fresh_one
}

test "an expedition goes on in a browser that can't save it" {
  set_time_limit(120s)
  tab = open_game(address: each("/", "/?expedition=9"))
  tab.set_storage_full(true)
  tab.visit("/?expedition=9")
  buy_and_skip(tab, shot(330, -70, 40, 5000))
  buy_and_skip(tab, shot(190, 20, 0, 1000))
  expect purse(tab) == "180 coins"
}

test "the button begins a new expedition after one that ended unseen" {
  set_time_limit(120s)
  tab = open_game(address: "/?expedition=9")
  buy_and_skip(tab, costly_shot)
  set_shot(tab, ruinous_shot)
  tab.click("Throw the drop")
  tab.click("Pebble, best 0 of 2")
  tab.click("Expedition")
  expect figures(tab) == ["Planet 1 of 5", "200 coins", "50 coins"]
  expect not tab.is_visible(role(:dialog)) and not tab.is_visible("Play it afresh")
  tab.back()
  expect showing(tab) == "Pebble 0° 45° 50% 7,500"
}
