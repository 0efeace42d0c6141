// What the notebook says about a dig and its treasures.
import ../rules/dig { Dig }
import ../rules/shots { DropSize, smallest_drop }
import ../rules/treasure { Fate, Treasure }
import ../state/forecast { Outlook }
import ../state/hints
import ../trade/mine { Lot, Mine, price_of }
import ../worlds/recipe { Level }

pub type Tone = plain | good | dry | warning | bad
pub data Remark { text: Text, tone: Tone }

pub fn name_of(treasure: Treasure, all: [Treasure]) -> Text {
  number = treasure.number_among(all) else return treasure.kind.title
  "{treasure.kind.title} {number}"
}

pub fn about_outlook(outlook: Outlook) -> Remark {
  match outlook {
    :unreached => Remark { text: "Buried", tone: :plain }
    :cracked => Remark { text: "Only a crack so far", tone: :warning }
    :dry => Remark { text: "Will open, no water so far", tone: :dry }
    :opened => Remark { text: "Its cave will open", tone: :good }
    :doomed => Remark { text: "The drop will hit it", tone: :bad }
  }
}

pub fn about_fate(fate: Fate) -> Remark {
  match fate {
    :buried => Remark { text: "Buried", tone: :plain }
    :lost => Remark { text: "Dissolved", tone: :bad }
    :stranded(:sealed) => Remark { text: "Still sealed in", tone: :warning }
    :stranded(:dry) => Remark { text: "No water reached it", tone: :warning }
    :stranded(:narrow) => Remark { text: "Passage too narrow", tone: :warning }
    :rising(_, _) => Remark { text: "Floating up", tone: :good }
    :recovered(_) => Remark { text: "Recovered", tone: :good }
  }
}

pub fn coins(count: Int) -> Text { count.with_noun("coin", "coins") }

// A treasure that's gone or left behind is in no dig or forecast, so this is what's said of it.
pub fn about_lot(lot: Lot) -> Remark {
  match lot.standing {
    :buried => Remark { text: "Left behind", tone: :plain }
    :lost => about_fate(:lost)
    :sold => Remark { text: "Sold", tone: :good }
  }
}

// The hints are for the planet's own size, so they name that while the dial is at another.
pub fn while_aiming(level: Level, hints_taken: Size, size: DropSize) -> Text {
  if hints_taken == 0 {
    return "Drag on the planet to aim, or in the sky to walk round it."
  }

  winner = hints.winning_shot(level)
  var named = hints.told(hints_taken)
  if size != winner.size { named.push(:size) }
  notes = named.map(dial => "{dial.label.lower_ascii()} {dial.written(dial.reading(winner))}")
  "The chemist's notes say: {notes.join(", ")}."
}

pub fn about_dig(dig: Dig) -> Text {
  match dig.phase {
    :falling if dig.is_boiling() => "With no rock to eat, the drop is boiling away."
    :falling => "The drop is eating its way through."
    :flooding => "The drop is gone. The water is finding its way."
    :rising => "The water has settled, and what can float is rising."
    :over => verdict(dig.recovered_count(), dig.treasures.size)
  }
}

fn verdict(recovered: Int, buried: Int) -> Text {
  if recovered == buried { return "A perfect throw! You recovered every treasure." }
  if recovered == 0 { return "Nothing came up, but what a pretty hole." }
  "You recovered {recovered} of {buried} treasures."
}

// What a dig on an expedition came to, given the mine as it left it.
pub fn about_sale(dig: Dig, mine: Mine) -> Text {
  sold = mine.lots.filter(lot => lot.standing == :sold and lot.in_dig(dig) is not none)
  takings = coins(sold.sum(lot => lot.ware.worth))
  news = if sold.is_empty() {
    "Nothing came up."
  } else {
    "You sold {sold.size.with_noun("treasure", "treasures")} for {takings}."
  }

  if mine.has_treasure() { news } else { "{news} It's time to fly on." }
}

pub fn about_ending(purse: Int) -> Text {
  if purse < price_of(smallest_drop) {
    "The purse can't buy another drop, so the expedition is over."
  } else {
    "That was the last planet, so the expedition is over."
  }
}
