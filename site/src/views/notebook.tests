import test_tabs { TestColor, css, wait }
import ../probes { color_at, ledger, open_game, remarks, set_dials, status, throw_and_skip }
import ../samples { first_dig }
import ../worlds/charted

with test_tabs

test "before a throw, the notebook lists the treasures, the drop and the prices" {
  tab = open_game()
  expect tab.texts(css(".treasures .name")) == ["Ruby 5 wide", "Pearl 3 wide"]
  expect ledger(tab) == ["7,500 units", "9 cells wide", "0 cells", "0 cells", "0 cells"]
  expect tab.texts(css(".ledger dt")) == ["chalk costs 1", "clay costs 2", "iron costs 5"]
}

test "after a throw, the ledger has the cells that are missing from the ground" {
  planet = charted.recipes[0].level().planet
  dig = first_dig()
  missing = rocks.map(rock => planet.ground.count(rock) - dig.ground.count(rock))
  wasted = 7500 - missing[0] - 2 * missing[1] - 5 * missing[2]

  tab = open_game()
  throw_and_skip(tab)
  expect ledger(tab)[..2]
    == ["0 units", if wasted == 0 { "none wasted" } else { "{wasted} wasted" }]
  expect ledger(tab)[2..] == missing.map(count => "{count.with_commas()} cells")

  gauge = tab.bounding_box(css(".gauge")).width
  expect tab.bounding_box(css(".gauge .rock-iron")).width
    .is_near(gauge * F64(5 * missing[2]) / 7500.0, 0.5)
}

test "the notebook follows a perfect throw from the fall to the last treasure" {
  set_time_limit(120s)
  tab = open_game()
  set_dials(tab, charted.recipes[0].solution)
  tab.click("Throw the drop")
  var said: List<Text> = [status(tab)]
  while not tab.is_visible("Aim again") {
    wait(250ms)
    if said.last() != status(tab) { said.push(status(tab)) }
  }

  expect said == [
    "The drop is eating its way through.",
    "The drop is gone. The water is finding its way.",
    "The water has settled, and what can float is rising.",
    "A perfect throw! You recovered every treasure.",
  ]
  expect remarks(tab) == ["Recovered", "Recovered"]
}

test "the first throw recovers one treasure, as its forecast said that it might" {
  tab = open_game()
  expect remarks(tab) == ["Its cave will open", "Buried"]
  throw_and_skip(tab)
  expect remarks(tab) == ["Recovered", "Dissolved"]
  expect status(tab) == "You recovered 1 of 2 treasures."
}

test "a treasure that's forecast to be hit is crossed out, and is dissolved" {
  tab = open_game()
  tab.type("Position", "350")
  wait(500ms)
  ruby = charted.recipes[0].level().planet.treasures[0].home
  expect remarks(tab)[0] == "The drop will hit it"

  // The ruby's glow tints the inner part of the cross, so its color is read at the tip.
  expect color_at(tab, "figures", ruby.x + 4, ruby.y + 4).a == 255
  expect color_at(tab, "figures", ruby.x + 6, ruby.y + 6)
    == TestColor { r: 255, g: 77, b: 94, a: 255 }
  throw_and_skip(tab)
  expect remarks(tab)[0] == "Dissolved"
}

test "a throw that misses the only spring leaves an opened cave dry" {
  tab = open_game(address: "/?planet=4&throw=58_50_55")
  throw_and_skip(tab)
  expect remarks(tab) == ["No water reached it", "Still sealed in", "Still sealed in"]
  expect status(tab) == "Nothing came up, but what a pretty hole."
}

test "a cave that's only cracked floods, but its treasure can't get out" {
  tab = open_game(address: "/?throw=353_45_50")
  expect remarks(tab)[0] == "Only a crack so far"
  throw_and_skip(tab)
  expect remarks(tab)[0] == "Passage too narrow"
}

test "a drop that's thrown clear of the planet boils away after two seconds, and all is wasted" {
  tab = open_game(address: "/?planet=5&throw=0_-80_80")
  tab.click("Throw the drop")
  wait(1750ms)
  expect status(tab) == "The drop is eating its way through." and ledger(tab)[0] == "6,500 units"
  wait(750ms)
  expect status(tab) == "With no rock to eat, the drop is boiling away."
  wait(1s)
  expect ledger(tab) == ["0 units", "6,500 wasted", "0 cells", "0 cells", "0 cells"]
}

test "a drop that's slow to land boils on the way, and digs with what's left" {
  tab = open_game(address: "/?planet=5&throw=46_-75_82")
  throw_and_skip(tab)
  expect ledger(tab) == ["0 units", "6,446 wasted", "54 cells", "0 cells", "0 cells"]
}

test "in free play, a throw eats the same each time that it's thrown" {
  tab = open_game(address: "/?planet=1&throw=0_45_50")
  for _ in 0..2 {
    expect remarks(tab)[0] == "Its cave will open"
    throw_and_skip(tab)
    expect ledger(tab)[2..] == ["1,521 cells", "1,824 cells", "466 cells"]
    tab.click("Aim again")
  }
}

test "treasures of one kind are numbered in order, before a throw and after it" {
  tab = open_game(address: "/?planet=3")
  names: List<Text> = ["Ruby 1 5 wide", "Ruby 2 5 wide", "Pearl 3 wide"]
  expect tab.texts(css(".treasures .name")) == names
  throw_and_skip(tab)
  expect tab.texts(css(".treasures .name")) == names
}
