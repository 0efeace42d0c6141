// Page tests of free play's best hauls.
import test_tabs { becomes_true, css, wait }
import ../probes { open_game, remarks, set_dials, throw_and_skip }
import ../rules/flight { Throw }
import ../worlds/charted

with test_tabs

test "the best haul is kept through a worse throw and a reload" {
  tab = open_game()
  set_dials(tab, charted.recipes[0].solution)
  throw_and_skip(tab)
  set_dials(tab, Throw { stand: 0, angle: 45, strength: 50 })
  throw_and_skip(tab)
  tab.reload()
  expect tab.is_visible("Pebble, best 2 of 2") and tab.is_visible("Dumpling, best 0 of 3")
}

test "a dig that's watched to its end counts, and leads on to the next planet" {
  set_time_limit(120s)
  tab = open_game()
  tab.click("Throw the drop")
  expect not tab.is_visible("Next planet")
  wait(20s)
  expect tab.is_visible("Pebble, best 1 of 2")
  expect (tab.attribute("Pebble, best 1 of 2", "style") else "").contains("--share: 50%")
  tab.click("Next planet")
  expect tab.texts(css("h2")) == ["Dumpling"]
}

test "saved progress that can't be read counts as none" {
  tab = open_game()
  tab.store(:local, "progress", "[oops")
  tab.reload()
  expect tab.is_visible("Pebble, best 0 of 2")
}

test "a treasure that has come up counts, even if the dig is stopped before the rest" {
  set_time_limit(120s)
  tab = open_game(address: "/?planet=8&throw=205_58_68")
  tab.click("Throw the drop")
  expect becomes_true(30s, () => remarks(tab).has("Recovered"))
  count = remarks(tab).count(remark => remark == "Recovered")
  tab.click("Stop")
  expect tab.is_visible("Onion, best {count} of 5")
}

test "two tabs that dig at once keep each other's bests" {
  set_time_limit(120s)
  slow = open_game()
  quick = open_game(address: "/?throw=3_45_50")
  elsewhere = open_game(address: "/?planet=2&throw=70_-55_60")
  for tab in [slow, quick, elsewhere] { tab.click("Throw the drop") }

  // The worse haul from Pebble is recorded last.
  for tab in [quick, elsewhere, slow] { tab.click("Skip to the end") }
  slow.reload()
  expect slow.is_visible("Pebble, best 2 of 2") and slow.is_visible("Dumpling, best 3 of 3")
}

test "bests that the published game saved are read, and an uncharted haul adds none" {
  saved = `{"best":[[1,1],[8,5]]}`
  tab = open_game(address: "/?planet=9&throw=103_-60_50")
  tab.store(:local, "progress", saved)
  tab.reload()
  expect tab.is_visible("Pebble, best 1 of 2") and tab.is_visible("Onion, best 5 of 5")
  throw_and_skip(tab)
  expect remarks(tab) == ["Recovered", "Recovered", "Recovered"]
  expect tab.stored(:local, "progress") == saved
}
