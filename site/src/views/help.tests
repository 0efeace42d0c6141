import test_tabs { BrowserTab, css }
import ../probes { open_game, remarks, throw_and_skip }
import ../state/forecast { Outlook }
import ../trade/mine { Ware }
import ./wording

with test_tabs

fn rules(tab: BrowserTab) -> Text {
  tab.click("How to play")
  tab.texts(css(".help li")).join(" ")
}

test "a winning throw can have amber rings, so the help says that the forecast is only a start" {
  tab = open_game(address: "/?planet=10&throw=204_-60_65")
  expect remarks(tab).count(remark => remark == "Only a crack so far") == 2
  throw_and_skip(tab)
  expect remarks(tab) == ["Recovered", "Recovered", "Recovered", "Recovered"]

  help = rules(tab)
  expect help.contains("The dots show only the start of the drop's path")
  expect help.contains("The rings look no further than the dots")
}

// The notebook's words are tested against real digs, so the help mustn't have its own.
test "the help explains every ring in the notebook's words" {
  help = rules(open_game())
  for outlook in Outlook.all.filter(outlook => outlook != :unreached) {
    expect help.contains(wording.about_outlook(outlook).text.lower_ascii())
  }
}

test "the help says when a drop boils away" {
  expect rules(open_game()).contains("A drop boils away if it finds no rock for two seconds")
}

// A phone has no sheet of keys, so this is in the rules.
test "the help's rules for any play give the Size dial and its keys" {
  tab = open_game()
  tab.click("How to play")
  expect tab.has_text(css(".help ol"), "The Size dial, or Q and E, sets the drop's size")
}

test "the help gives an expedition's prices, and the keys of whichever play it's opened from" {
  (address, escape, has_hints) =
    each(("/", "Stop the dig", true), ("/?expedition=9", "Skip to the end", false))
  tab = open_game(address: address)
  help = rules(tab)
  expect help.contains("each 100 units cost a coin") and help.contains("A throw is final")
  for ware in Ware.all { expect help.contains("{ware.name} for {ware.worth}") }
  keys = tab.texts(css(".shortcuts")).join("")
  expect keys.contains(escape) and keys.contains("Take a hint") == has_hints
  expect keys.contains("Choose a larger drop") and keys.contains("Choose a smaller drop")
}
