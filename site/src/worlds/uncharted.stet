// Invents planets. The same number always gives the same one, so a planet can be shared.
import random { Rng }
import ../rules/flight { Throw }
import ../rules/ground { Cell }
import ../rules/treasure { Kind }
import ./geology { Geology, Layer, Spring }
import ./recipe { Level, Recipe }

const fewest_treasures = 2

// Now and then a recipe has no good places for its treasures, and another is tried.
pub fn level(number: Int) -> Level {
  claim result.planet.treasures.size >= 2

  var rng = random.new(number)
  loop {
    level = invent(number, edit rng).level()
    if level.planet.treasures.size >= fewest_treasures { return level }
  }
}

const moods: List<Text> = [
  "Sleepy", "Lesser", "Crooked", "Humming", "Forgotten", "Dizzy", "Stubborn", "Old", "Wandering",
  "Damp",
]

const things: List<Text> = [
  "Turnip", "Button", "Plum", "Bauble", "Walnut", "Doorknob", "Radish", "Truffle", "Thimble",
  "Gobstopper",
]

fn invent(number: Int, edit rng: Rng) -> Recipe {
  var treasures = List<Kind>()
  for _ in 0..3 + rng.below(2) { treasures.push(Kind.all[rng.below(3)]) }
  treasures.sort_by(kind => -kind.reach)

  direction = if rng.chance(0.5) { 1 } else { -1 }
  spin = if rng.chance(0.3) {
    between(0.002, 0.0028, edit rng)
  } else {
    between(0.0003, 0.0006, edit rng)
  }

  Recipe {
    name: "{moods[rng.below(moods.size)]} {things[rng.below(things.size)]}",
    blurb: "Uncharted planet number {number}. Some throw recovers everything here.",
    hue: rng.below(360),
    geology: invent_geology(edit rng),
    // A throw against the spin makes the best rosettes.
    spin: -F64(direction) * spin,
    units: 7000 + 500 * rng.below(6),
    treasures,
    solution: Throw {
      stand: rng.below(360),
      angle: direction * (45 + rng.below(30)),
      strength: 50 + rng.below(30),
    },
  }
}

fn invent_geology(edit rng: Rng) -> Geology {
  var springs = List<Spring>()
  for third in 0..1 + rng.below(3) {
    springs.push(Spring {
      bearing: 120.0 * F64(third) + between(0.0, 60.0, edit rng),
      span: between(45.0, 80.0, edit rng),
      radius: between(56.0, 74.0, edit rng),
    })
  }

  core = Layer {
    rock: if rng.chance(0.75) { Cell.iron } else { :chalk },
    radius: between(10.0, 24.0, edit rng),
  }

  Geology {
    seed: rng.next(),
    layers: [core, Layer { rock: :clay, radius: between(30.0, 58.0, edit rng) }],
    springs,
    folding: between(3.0, 11.0, edit rng),
    lumps: between(0.3, 0.7, edit rng),
    veins: if rng.chance(0.35) { between(0.5, 0.9, edit rng) } else { 0.0 },
  }
}

fn between(low: F64, high: F64, edit rng: Rng) -> F64 { low + (high - low) * rng.float() }
