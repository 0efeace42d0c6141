// Plays generated journeys on the page, beside a plain model of what the player should get.
import random
import test_tabs { BrowserTab, css, wait }
import ./probes { color_at, dials, ledger, open_game, point_at, remarks, status }
import ./rules/dig { Planet }
import ./rules/flight { Throw, nearest_spot }
import ./samples { finished }
import ./worlds/atlas { PlanetNumber }
import ./worlds/charted

with test_tabs

// With only three planets, a journey often comes back to one.
type Nearby = Int where 1 <= it <= 3
type Way = key | button | slider | drag | hint | size_key | size_slider

type Move =
  | aim(Way)
  | aim_and_visit(Way, Nearby)
  | visit(Nearby)
  | roll_dice
  | start_dig
  | win_and_go_on
  | back
  | forward
  | reload

// A journey is slow, so there are only a few, and each has every kind of move in its own order.
fn journey(seed: Int) -> List<Move> {
  var rng = random.new(seed)
  var moves: List<Move> = [:roll_dice, :win_and_go_on, :reload, :reload]
  for way in Way.all {
    moves.extend([:aim(way), :aim_and_visit(way, 1 + rng.below(3)), :visit(1 + rng.below(3))])
    moves.extend([:start_dig, :back, :back, :forward])
  }

  rng.shuffle(edit moves)
  moves
}

const untouched = Throw { stand: 0, angle: 45, strength: 50 }

data Step { planet: PlanetNumber, throw: Throw, size: Int }

fn own_size(planet: PlanetNumber) -> Int { atlas.level(planet).recipe.units }

fn first_step(planet: PlanetNumber) -> Step {
  Step { planet, throw: untouched, size: own_size(planet) }
}

type Model {
  steps: List<Step>,
  at: Size = 0,
  left_with: Map<Int, Step> = Map(),
  bests: Map<Int, Int> = Map(),
  hints: Int = 0,
}

fn Model.now(self) -> Step { @steps[@at] }

fn Model.go_to(edit self, at: Size) {
  @left_with[@now().planet] = @now()
  @hints = 0
  @at = at
}

fn Model.visit(edit self, planet: PlanetNumber) {
  if planet == @now().planet { return }
  @steps.truncate(@at + 1)
  @steps.push(@left_with.get(planet) else first_step(planet))
  @go_to(@at + 1)
}

// Other tests check what each way does to a throw, so the model takes the new one from the dials.
fn Model.aim(edit self, tab: BrowserTab, way: Way) {
  tab.press("escape")
  for strength in [20, 80] {
    match way {
      :key => tab.press("w")
      :button => tab.click("Decrease position")
      :slider => tab.type("Strength", "{strength}")
      :hint => @take_hint(tab)
      :size_key => {
        tab.press("q")
        @steps[@at].size = max(@now().size - 500, 1000)
      }
      :size_slider => {
        tab.type("Size", "{50 * strength}")
        @steps[@at].size = 50 * strength
      }
      :drag => {
        point_at(tab, 10.0, F64(strength - 80))
        tab.pointer_down()
        tab.pointer_up()
      }
    }
  }

  @steps[@at].throw = sliders(tab)
}

// From the third on, a hint gives up a size at which its throw leaves a treasure behind.
fn Model.take_hint(edit self, tab: BrowserTab) {
  tab.click("Hint")
  @hints += 1
  if @hints < 3 { return }
  level = atlas.level(@now().planet)
  dig = finished(Planet { ..level.planet, units: @now().size }, level.recipe.solution)
  if dig.recovered_count() < dig.treasures.size { @steps[@at].size = level.recipe.units }
}

fn Model.play(edit self, tab: BrowserTab, move: Move) {
  if move is :back | :forward | :reload { @expect_address(tab) }
  match move {
    :aim(way) => @aim(tab, way)
    :aim_and_visit(way, planet) => {
      @aim(tab, way)
      @play(tab, :visit(planet))
    }
    :visit(planet) => {
      tab.click(css(".orb:nth-child({planet})"))
      @visit(planet)
    }
    :roll_dice => {
      tab.click("An uncharted planet")
      @visit(number_in(tab.texts(css("hgroup p"))[0]))
    }
    :start_dig => {
      tab.press("escape")
      tab.click("Throw the drop")
    }
    :win_and_go_on => {
      tab.press("escape")
      for _ in 0..3 { @take_hint(tab) }
      @steps[@at].throw = sliders(tab)
      for _ in 0..2 { tab.press_in(css("#go"), "space") }
      @bests[@now().planet] = remarks(tab).size
      wait(1s)
      tab.click("Next planet")
      @visit(@now().planet % 99_999 + 1)
    }
    :back if @at > 0 => {
      tab.back()
      @go_to(@at - 1)
    }
    :forward if @at + 1 < @steps.size => {
      tab.forward()
      @go_to(@at + 1)
    }
    :back | :forward => {}
    :reload => {
      tab.reload()
      @left_with = Map()
      @hints = 0
    }
  }
}

fn number_in(text: Str) -> Int {
  text.bytes.filter(byte => byte.is_digit()).utf8_lossy().to_int() else panic("there's no number")
}

fn sliders(tab: BrowserTab) -> Throw {
  readings = ["Position", "Angle", "Strength"].filter_map(label => tab.value(label).to_int())
  Throw { stand: readings[0], angle: readings[1], strength: readings[2] }
}

fn Model.expect_address(self, tab: BrowserTab) {
  Step { planet, throw, size } = @now()
  ending = if size == own_size(planet) { "" } else { "&size={size}" }
  wait(1s)
  expect tab.address()
    == "/?planet={planet}&throw={throw.stand}_{throw.angle}_{throw.strength}{ending}"
}

fn Model.expect_page(self, tab: BrowserTab) {
  Step { planet, throw, size } = @now()
  if planet <= 8 {
    expect tab.texts(css("h2")) == [charted.recipes[planet - 1].name]
  } else {
    expect number_in(tab.texts(css("hgroup p"))[0]) == planet
  }

  expect dials(tab) == ["{throw.stand}°", "{throw.angle}°", "{throw.strength}%", size.with_commas()]
  expect sliders(tab) == throw and tab.value("Size") == "{size}"
  if tab.is_visible("Hint") { expect ledger(tab)[0] == "{size.with_commas()} units" }
  expect status(tab).starts_with("The chemist's notes") == (@hints > 0 and tab.is_visible("Hint"))
}

test "on any journey, the page and its address have the planet, throw and size that they should" {
  set_time_limit(8m)
  moves = journey(each(1..=4))
  tab = open_game(address: "/?planet=1&throw=0_45_50")
  var model = Model { steps: [first_step(1)] }
  for move in moves {
    was_at = model.at
    model.play(tab, move)
    model.expect_page(tab)
    if model.at != was_at or move == :reload {
      wait(250ms)
      hand = nearest_spot(model.now().throw.hand())
      expect tab.is_visible("Throw the drop") and color_at(tab, "figures", hand.x, hand.y).g == 255
    }
  }

  // Going all the way back shows any step that's missing, extra or out of date.
  while model.at > 0 {
    model.play(tab, :back)
    model.expect_page(tab)
  }

  for index, recipe in charted.recipes {
    best = model.bests.get(index + 1) else 0
    expect tab.is_visible("{recipe.name}, best {best} of {recipe.treasures.size}")
  }
}
