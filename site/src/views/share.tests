import test_tabs { css }
import ../probes { dials, open_game, remarks, set_dials, throw_and_skip }
import ../rules/flight { Throw }

with test_tabs

test "a copied link opens the same planet, and its throw digs the same way" {
  set_time_limit(120s)
  tab = open_game()
  tab.click("An uncharted planet")
  set_dials(tab, Throw { stand: 200, angle: -33, strength: 71 })
  size = dials(tab)[3]
  tab.click("Copy a link to this throw")
  expect tab.is_visible("Copied a link to this throw.")
  throw_and_skip(tab)
  notebook = tab.texts(css(".notebook"))

  (_, query) = (tab.copied() else "").cut('?')
  tab.visit("/?{query else ""}")
  expect dials(tab) == ["200°", "-33°", "71%", size]
  throw_and_skip(tab)
  expect tab.texts(css(".notebook")) == notebook
}

// atlas.tests pins the planets as native code makes them, and this as a browser's floats do.
test "a link that was shared long ago still opens the same planet, and digs the same way" {
  set_time_limit(120s)
  tab = open_game(address: "/?planet=10&throw=210_-60_65")
  throw_and_skip(tab)
  expect tab.texts(css("h2")) == ["Forgotten Thimble"]
  expect remarks(tab) == ["Still sealed in", "Recovered", "Recovered", "Dissolved"]
  expect tab.texts(css(".ledger dd")) == ["3,300 cells", "1,225 cells", "750 cells"]

  tab.visit("/?planet=99999&throw=200_-33_71")
  throw_and_skip(tab)
  expect tab.texts(css("h2")) == ["Damp Thimble"]
  expect remarks(tab) == ["Dissolved", "Dissolved", "Recovered", "Recovered"]
  expect tab.texts(css(".ledger dd")) == ["1,648 cells", "2,087 cells", "235 cells"]
  expect tab.is_visible("3 wasted")
}
