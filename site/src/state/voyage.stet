// The expedition as this tab sees it. Every move goes through the logbook, which all tabs share.
import router
import storage
import widgets/dialog
import ../rules/dig { Planet }
import ../rules/shots { Shot }
import ../trade/expedition { Expedition, ExpeditionNumber }
import ../trade/logbook { Logbook, Move }
import ../trade/mine { Lot }
import ./free_play
import ./link
import ./playback { Playback }
import ./sound
import ./watch

live logbook = storage.slot("expedition", Logbook(), on.outside_change: catch_up())

var is_showing = number_in_address() is not none

// The logbook's turn when the picture was last set from it.
var seen_turn: Int? = none

// These two are none in free play.
pub live current: Expedition? = if @is_showing { @logbook.value.expedition } else { none }
pub live planet: Planet? = @current.map(it => it.mine.planet(it.dials.size))
pub live best = @logbook.value.best

// The logbook knows that an expedition is over before its last dig has been watched.
pub live is_over = @current?.stage == :over and not watch.is_digging

pub fn number_in_address() -> ExpeditionNumber? { link.read_expedition(router.query("expedition")) }

live has_unfinished = @logbook.value.expedition is some(kept) and kept.stage != :over

// Begins a random expedition unless one is unfinished, and gives the number of the one that's kept.
pub fn resume_or_begin() -> ExpeditionNumber? {
  if not @has_unfinished {
    _ = play(:begin(expedition.random_number()), @logbook.value.turn)
  }

  @logbook.value.expedition?.number
}

// Opens the expedition in the address. An unfinished one is shown until it's given up for that.
pub fn open(number: ExpeditionNumber) {
  if not @has_unfinished and @logbook.value.expedition?.number != number {
    _ = play(:begin(number), @logbook.value.turn)
  }

  show()
  if @current is some(kept) and kept.number != number {
    ask_and_make(
      :begin(number),
      "Abandon expedition {kept.number}?",
      "It isn't finished, and only one is kept. This link begins expedition {number} in its place.",
      "Abandon it",
      "Keep it",
    )
  }
}

pub fn show() {
  @is_showing = true
  @seen_turn = none
  catch_up()
}

pub fn leave() {
  if @is_showing { watch.show(none) }
  @is_showing = false
}

// Returns false if another tab has played since that turn.
fn play(move: Move, turn: Int?) -> Bool {
  seen = turn else return false
  @logbook.change(it => {
    is_fresh = it.turn == seen
    it.play(move, seen)
    is_fresh
  })
}

// Brings the picture and the address up to date with the logbook.
fn catch_up() {
  if not @is_showing { return }

  // The logbook may have been erased from another tab, which leaves only free play.
  kept = @current else {
    leave()
    return free_play.write_address()
  }

  if @seen_turn != @logbook.value.turn {
    @seen_turn = @logbook.value.turn
    ask_and_make.stop()
    watch.show(last_dig().map(playback => playback.long_after()))
    if number_in_address() != kept.number { router.replace(link.expedition_query(kept.number)) }
  }

  if kept.stage == :aiming and not watch.is_digging { watch.clear() }
}

fn last_dig() -> Playback? {
  last = try @current?.last_dig
  Playback(last.mine.planet(last.shot.size), last.shot.throw)
}

fn make(move: Move) {
  _ = play(move, @seen_turn)
  catch_up()
}

// The question is withdrawn if another tab plays meanwhile, since it's no longer about what's
// there.
action ask_and_make(move: Move, question: Str, detail: Str, accept: Str, decline: Str) {
  restart if running

  if await dialog.confirm(
    question,
    detail: detail,
    accept: accept,
    decline: decline,
    is_destructive: true,
  ) {
    make(move)
  }
}

pub fn begin(number: ExpeditionNumber) { make(:begin(number)) }
pub fn aim(shot: Shot) { make(:aim(shot)) }

pub fn fly_on() {
  kept = @current else return
  if not kept.mine.has_treasure() { return make(:fly_on) }
  ask_and_make(
    :fly_on,
    "Leave {kept.mine.name} for good?",
    "There's still treasure here, and you can't come back for it.",
    "Leave it",
    "Stay",
  )
}

// The logbook has the end of the dig before its start is shown, so leaving it is skipping it.
pub fn throw() {
  kept = @current else return
  if not kept.can_buy() { return }
  if not play(:throw(kept.dials), @seen_turn) { return catch_up() }
  @seen_turn = @logbook.value.turn
  watch.show(last_dig())
  sound.whoosh()
}

// A throw is final, so a dig that's under way is skipped. One that has ended stays on show, here,
// in other tabs and after a reload, until the logbook hears an aim. So this aims at what's already
// on the dials.
pub fn stop() {
  if watch.is_digging { return watch.skip() }
  if @current is some(kept) and kept.can_buy() { aim(kept.dials) }
}

// While a dig is watched, these two keep back how it will end.
pub live shot: Shot? = if watch.is_digging { @current?.last_dig?.shot } else { @current?.dials }
pub live purse: Int? = @current.map(it => it.purse - it.mine.lots.sum(lot => still_to_come(lot)))

fn still_to_come(lot: Lot) -> Int {
  playback = watch.playback else return 0
  treasure = lot.in_dig(playback.dig) else return 0
  if lot.standing == :sold and treasure.fate is not :recovered(_) { lot.ware.worth } else { 0 }
}
