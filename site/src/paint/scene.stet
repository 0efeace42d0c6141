// Puts together everything that moves, for one frame. `seconds` drives what's only decoration,
// and `all` is the treasures that the planet began with, by which they're numbered.
import browser
import ../rules/drop { reach_for }
import ../rules/dig { Mark, Planet }
import ../rules/flight { Throw, Vector, center_of }
import ../rules/treasure { Treasure }
import ../state/forecast { Forecast }
import ../state/playback { Playback }
import ./art
import ./effects
import ./figures
import ./pen { Pen, trace_cross }
import ./perches
import ./plan

const solvent_hue = 88

pub fn aiming(
  pen: Pen,
  planet: Planet,
  all: [Treasure],
  throw: Throw,
  forecast: Forecast,
  ghost: [Mark],
  seconds: F64,
) {
  effects.glints(pen, planet.ground, seconds)
  plan.track(pen)
  plan.ghost(pen, ghost)
  plan.forecast(pen, forecast.trail, seconds)
  for (treasure, outlook) in forecast.outlooks {
    plan.outlook(pen, treasure, outlook)
    figures.jewel(pen, treasure.kind, center_of(treasure.home), seconds)
    figures.number_tag(pen, treasure, center_of(treasure.home), all)
  }

  plan.arrow(pen, throw)
  figures.drop(pen, throw.hand(), reach_for(planet.units), seconds)
  figures.chemist(pen, throw)
}

// A planet that the chemist has flown away from.
pub fn deserted(pen: Pen, planet: Planet, all: [Treasure], seconds: F64) {
  effects.glints(pen, planet.ground, seconds)
  for treasure in planet.treasures {
    figures.jewel(pen, treasure.kind, center_of(treasure.home), seconds)
    figures.number_tag(pen, treasure, center_of(treasure.home), all)
  }
}

pub fn digging(pen: Pen, playback: Playback, all: [Treasure], throw: Throw, seconds: F64) {
  dig = playback.dig
  effects.glints(pen, dig.ground, seconds)
  effects.fountains(pen, dig.ground, seconds)
  figures.chemist(pen, throw)
  if playback.age_of(:drop_gone) is some(age) {
    rosette(pen, dig.trail, age)
    effects.burst(pen, dig.flight.position, age * 1.5, solvent_hue)
  } else {
    effects.wake(pen, dig.trail)
    effects.fizz(pen, dig)
    figures.drop(pen, dig.flight.position, dig.drop.disc().reach, seconds)
  }

  places = perches.places(dig.treasures, throw)
  for index, treasure in dig.treasures {
    var position = figures.position_of(treasure)
    if playback.age_of(:lost(index)) is some(age) {
      remains(pen, treasure, age)
    } else if playback.age_of(:recovered(index)) is some(age) {
      position = trophy(pen, treasure, places[index], age, seconds)
    } else {
      figures.jewel(pen, treasure.kind, position, seconds)
    }

    figures.number_tag(pen, treasure, position, all)
  }
}

// The drop's whole path fades in as a fine line once it has gone.
fn rosette(pen: Pen, trail: [Mark], age: F64) {
  pen.stroke_style = "rgb(225 250 255 / {0.55 * min(age, 1.0)})"
  pen.line_width = 0.35
  plan.stroke_trail(pen, trail)
}

fn remains(pen: Pen, treasure: Treasure, age: F64) {
  pen.stroke_style = "#ff6b7a"
  pen.line_width = 0.7
  pen.begin_path()
  trace_cross(pen, center_of(treasure.home), 2.5)
  pen.stroke()
  effects.burst(pen, center_of(treasure.home), age, art.glow_hue(treasure.kind))
}

// A recovered treasure leaps from the water to its perch, and bobs there. Returns where it is.
fn trophy(pen: Pen, treasure: Treasure, perch: Vector, age: F64, seconds: F64) -> Vector {
  exit = center_of(treasure.spot())
  leap = 1.0 - (1.0 - min(age, 1.0)).powi(3)
  position = exit.mix(perch * (1.0 + 0.008 * (seconds * 2.0 + perch.x).sin()), leap)
  effects.burst(pen, exit, age, art.glow_hue(treasure.kind))
  figures.jewel(pen, treasure.kind, position, seconds, zoom: 1.0 + 0.4 * leap)
  position
}
