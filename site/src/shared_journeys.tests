// Two tabs play one expedition in a shuffled order, with reloads and visits to free play. Both are
// compared with an expedition that's never saved.
import random
import test_tabs { BrowserTab, css, role, wait }
import ./probes { dials, expect_picture_of, figures, open_game, remarks, set_shot }
import ./rules/shots { Shot }
import ./samples { shot }
import ./trade/expedition { Expedition }

with test_tabs

type Interruption = escape | reload | leave_and_go_back | leave_and_resume
type Move = aim | throw(Interruption) | interrupt(Interruption) | fly_on

fn interrupt(tab: BrowserTab, interruption: Interruption) {
  if interruption is :leave_and_go_back | :leave_and_resume {
    tab.click("Pebble, best 0 of 2")
    tab.press("space")
  }

  match interruption {
    :escape => tab.press("escape")
    :reload => tab.reload()
    :leave_and_go_back => tab.back()
    :leave_and_resume => tab.click("Expedition")
  }
}

// These are small enough that a journey can't empty the purse.
fn any_shot(edit rng: random.Rng) -> Shot {
  shot(rng.below(360), rng.below(161) - 80, rng.below(80), 3000 + 500 * rng.below(4))
}

fn play(tab: BrowserTab, move: Move, edit model: Expedition, edit rng: random.Rng) {
  match move {
    :aim | :throw(_) if not model.can_buy() => tab.press("space")
    :aim | :throw(_) => {
      next = any_shot(edit rng)
      set_shot(tab, next)
      model.aim(next)
      if move is :throw(interruption) {
        tab.click("Throw the drop")
        model.throw()
        interrupt(tab, interruption)
      }
    }
    :interrupt(interruption) => interrupt(tab, interruption)
    :fly_on => {
      tab.click("Fly on")
      expect tab.is_visible(role(:dialog)) == model.mine.has_treasure()
      if model.mine.has_treasure() { tab.click("Leave it") }
      model.fly_on()
    }
  }
}

fn expect_page(tab: BrowserTab, model: Expedition) {
  Shot { throw, size } = model.dials
  expect tab.address() == "/?expedition={model.number}"
    and tab.texts(css("h2")) == [model.mine.name]
  expect figures(tab)
    == ["Planet {model.left_behind.size + 1} of 5", "{model.purse} coins", "{size / 100} coins"]
  expect dials(tab) == ["{throw.stand}°", "{throw.angle}°", "{throw.strength}%", size.with_commas()]
  expect remarks(tab).map(remark => (remark == "Sold", remark == "Dissolved"))
    == model.mine.lots.map(lot => (lot.standing == :sold, lot.standing == :lost))
}

test "whatever is pressed or reloaded in either tab, both show all that has been done" {
  set_time_limit(5m)
  number = each(9, 500, 99_995)
  var rng = random.new(number)
  var model = Expedition(number)
  var moves: List<Move> = [:fly_on, :aim, :aim]
  for way in Interruption.all { moves.extend([:throw(way), :interrupt(way)]) }
  rng.shuffle(edit moves)

  tabs = List.filled_by(2, _ => open_game(address: "/?expedition={number}"))
  for move in moves {
    play(tabs[rng.below(2)], move, edit model, edit rng)
    for tab in tabs { expect_page(tab, model) }
  }

  wait(500ms)
  for tab in tabs { expect_picture_of(tab, model.mine.ground) }
}

test "random clicks and keys never break an expedition" {
  set_time_limit(3m)
  open_game(address: "/?expedition=9").run_random_steps(60)
}
