// Going between planets and kinds of play, and the steps that this adds to the browser's history.
// Each kind of play keeps the address of its own step up to date.
import browser
import router
import ../trade/expedition
import ../worlds/atlas { PlanetNumber }
import ./free_play
import ./game
import ./link
import ./voyage

// Goes to a planet in free play, as a new step.
pub fn visit(planet: PlanetNumber) {
  if game.is_free_play {
    if planet == free_play.number { return }
    free_play.write_address()
  }

  voyage.leave()
  free_play.open(planet)
  router.step(free_play.query())
}

// Resumes the unfinished expedition or begins a random one, in a new step if it's from free play.
pub fn set_out() {
  if voyage.is_over { return voyage.begin(expedition.random_number()) }
  if not game.is_free_play { return }
  number = voyage.resume_or_begin() else return
  free_play.write_address()
  free_play.leave()
  router.step(link.expedition_query(number))
  voyage.show()
}

fn open_address() {
  if voyage.number_in_address() is some(number) {
    free_play.leave()
    voyage.open(number)
  } else {
    voyage.leave()
    free_play.open_address()
  }
}

task follow_history {
  open_address()
  window.on_popstate(_ => open_address())

  // Back from another page may wake this one just as it was left, in the middle of a dig.
  window.on_pageshow(event => if event.persisted { open_address() })
}
