// The game as the views see it. It keeps nothing itself, and is where the two kinds of play part:
// each question and each order goes to free_play.stet or to voyage.stet.
import ../rules/dig { Planet }
import ../rules/flight { Throw }
import ../rules/shots { Shot }
import ../worlds/atlas { PlanetNumber }
import ./aim { Dial }
import ./forecast { Forecast }
import ./free_play
import ./link
import ./voyage
import ./watch

// Free play and an expedition can be at the same planet, and this tells them apart.
pub data Place { planet: PlanetNumber, is_free_play: Bool }

pub live is_free_play = voyage.current is none
pub live number: PlanetNumber = voyage.current?.planet_number() else free_play.number
pub live place = Place { planet: @number, is_free_play: @is_free_play }
pub live shot: Shot = voyage.shot else free_play.shot
pub live throw = @shot.throw
pub live can_aim = not watch.is_digging and voyage.current?.can_buy() != false

// Making a planet is slow, so an expedition shares the one that free play is at.
pub live level = if @number == free_play.number { free_play.level } else { atlas.level(@number) }

// What the next drop meets.
pub live planet: Planet = voyage.planet else free_play.planet
pub live forecast = Forecast(@planet, @throw)
pub live ground = watch.playback?.dig.ground else @planet.ground

// The link for a friend.
pub fn query() -> Href {
  voyage.current.map(it => link.expedition_query(it.number)) else free_play.query()
}

type Order = aim(Shot) | hint | throw | stop

fn give(order: Order) {
  // A dig that's under way can only be stopped, and nothing is thrown where no drop can be bought.
  if order != :stop and not @can_aim { return }
  if @is_free_play {
    match order {
      :aim(shot) => free_play.aim(shot)
      :hint => free_play.take_hint()
      :throw => free_play.throw()
      :stop => watch.clear()
    }
  } else {
    match order {
      :aim(shot) => voyage.aim(shot)
      :hint => {}
      :throw => voyage.throw()
      :stop => voyage.stop()
    }
  }
}

pub fn aim(throw: Throw) { give(:aim(Shot { ..@shot, throw })) }
pub fn set(dial: Dial, reading: Int) { give(:aim(dial.set(@shot, reading))) }
pub fn turn(dial: Dial, steps: Int) { set(dial, dial.reading(@shot) + steps * dial.step) }
pub fn take_hint() { give(:hint) }
pub fn stop() { give(:stop) }

// Does whatever comes next: throws the drop, skips to the end, or goes back to aiming.
pub fn go() {
  match watch.phase {
    none => give(:throw)
    some(:over) => give(:stop)
    else => watch.skip()
  }
}
