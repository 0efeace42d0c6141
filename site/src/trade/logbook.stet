// What the browser keeps for all of its tabs: one expedition, and the best final purse.
import json { Json }
import ../rules/shots { Shot }
import ./expedition { Expedition, ExpeditionNumber, goes_on_from }

pub type Move = begin(ExpeditionNumber) | aim(Shot) | throw(Shot) | fly_on

pub type Logbook {
  pub readonly expedition: Expedition?,
  pub readonly best: Int,
  // Every move but aiming starts a new turn, by which a tab can tell that it has missed one.
  pub readonly turn: Int,
}

pub Logbook is Json

pub fn Logbook.new() -> Logbook { Logbook { expedition: none, best: 0, turn: 0 } }

// `seen_turn` is the turn that the player was looking at.
pub fn Logbook.play(edit self, move: Move, seen_turn: Int) {
  // A stale tab changes nothing, and any move but aiming makes the other tabs stale.
  claim if seen_turn != old @turn { identical(self, old self) }
  claim @turn == old @turn + Int(seen_turn == old @turn and move is not :aim(_))

  // Short of beginning another expedition, nothing undoes any of this one.
  claim if move is not :begin(_) and old @expedition is some(before) {
    @expedition is some(after) and goes_on_from(before, after)
  }

  // The best is raised by a final purse, and changes in no other way.
  claim if seen_turn == old @turn {
    @best
      == if @expedition is some(after) and after.stage == :over {
        max(old @best, after.purse)
      } else {
        old @best
      }
  }

  if seen_turn != @turn { return }
  if move is not :aim(_) { @turn += 1 }
  if move is :begin(number) { @expedition = Expedition(number) }
  if edit @expedition is some(current) {
    if move is :aim(shot) | :throw(shot) { current.aim(shot) }
    if move is :throw(_) { current.throw() }
    if move == :fly_on { current.fly_on() }
    if current.stage == :over { @best = max(@best, current.purse) }
  }
}
