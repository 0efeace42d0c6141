import test_tabs { BrowserTab, css }
import ../probes { open_game, remarks, throw_and_skip }

with test_tabs

fn rules(tab: BrowserTab) -> Text {
  tab.click("How to play")
  tab.texts(css(".help li")).join(" ")
}

test "a winning throw can have amber rings, so the help says that the forecast is only a start" {
  tab = open_game(address: "/?planet=10&throw=204_-60_65")
  expect remarks(tab).count(remark => remark == "Only a crack so far") == 2
  throw_and_skip(tab)
  expect remarks(tab) == ["Recovered", "Recovered", "Recovered", "Recovered"]

  help = rules(tab)
  expect help.contains("The dots show only the start of the drop's path")
  expect help.contains("The rings look no further than the dots")
}
