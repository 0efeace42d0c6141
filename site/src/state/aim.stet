// Turns drags and key presses into changes to a throw.
import ../rules/flight { Throw, Vector, degrees_of, planet_radius, turn_between }

// The arrow is this many cells long at no strength, and grows by a share of a cell for each step.
const shortest_arrow = 12.0
const cells_per_strength = 0.5

// How near a press has to be to take hold of the arrow's tip, in cells, or the chemist, in degrees.
const tip_grip = 9.0
const chemist_grip = 16.0

pub fn arrow_tip(throw: Throw) -> Vector {
  throw.hand() + throw.direction() * (shortest_arrow + cells_per_strength * F64(throw.strength))
}

// While she's walked, the chemist stays `offset` degrees from the pointer.
pub type Grip = arrow | chemist(offset: F64)

// A press on the planet aims, and one in the sky walks.
pub fn grip_at(throw: Throw, point: Vector) -> Grip {
  if point.length() <= planet_radius or (point - arrow_tip(throw)).length() < tip_grip {
    return :arrow
  }

  offset = turn_between(degrees_of(point), F64(throw.stand))
  :chemist(if offset.abs() < chemist_grip { offset } else { 0.0 })
}

pub fn dragged(throw: Throw, grip: Grip, point: Vector) -> Throw {
  match grip {
    :chemist(offset) => nearest(whole(degrees_of(point) + offset), throw.angle, throw.strength)
    :arrow => {
      arrow = point - throw.hand()
      angle = turn_between(degrees_of(arrow), F64(throw.stand + 180))
      nearest(
        throw.stand,
        whole(angle),
        whole((arrow.length() - shortest_arrow) / cells_per_strength),
      )
    }
  }
}

// The three numbers that make a throw.
pub table Dial | label: Str | least: Int | most: Int | unit: Str {
  stand        | "Position" | 0          | 359       | "°"
  angle        | "Angle"    | -80        | 80        | "°"
  strength     | "Strength" | 0          | 100       | "%"
}

pub fn Dial.reading(self, throw: Throw) -> Int {
  match self {
    :stand => throw.stand
    :angle => throw.angle
    :strength => throw.strength
  }
}

pub fn Dial.set(self, throw: Throw, reading: Int) -> Throw {
  match self {
    :stand => nearest(reading, throw.angle, throw.strength)
    :angle => nearest(throw.stand, reading, throw.strength)
    :strength => nearest(throw.stand, throw.angle, reading)
  }
}

// The position goes round and round, while the other two stop at their limits.
fn nearest(stand: Int, angle: Int, strength: Int) -> Throw {
  Throw {
    stand: stand.floor_mod(360),
    angle: angle.clamp(Dial.angle.least, Dial.angle.most),
    strength: strength.clamp(Dial.strength.least, Dial.strength.most),
  }
}

fn whole(number: F64) -> Int { number.round().to_int_clamped() }
