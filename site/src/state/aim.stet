// Turns drags and key presses into changes to a shot.
import ../rules/flight { Throw, Vector, degrees_of, planet_radius, turn_between }
import ../rules/shots { Shot, largest_drop, size_step, smallest_drop }

// The arrow is this many cells long at no strength, and grows by a share of a cell for each step.
const shortest_arrow = 12.0
const cells_per_strength = 0.5

// How near a press has to be to take hold of the arrow's tip, in cells, or the chemist, in degrees.
const tip_grip = 9.0
const chemist_grip = 16.0

pub fn arrow_tip(throw: Throw) -> Vector {
  throw.hand() + throw.direction() * (shortest_arrow + cells_per_strength * F64(throw.strength))
}

// While she's walked, the chemist stays `offset` degrees from the pointer.
pub type Grip = arrow | chemist(offset: F64)

// A press on the planet aims, and one in the sky walks.
pub fn grip_at(throw: Throw, point: Vector) -> Grip {
  if point.length() <= planet_radius or (point - arrow_tip(throw)).length() < tip_grip {
    return :arrow
  }

  offset = turn_between(degrees_of(point), F64(throw.stand))
  :chemist(if offset.abs() < chemist_grip { offset } else { 0.0 })
}

pub fn dragged(throw: Throw, grip: Grip, point: Vector) -> Throw {
  match grip {
    :chemist(offset) => nearest(whole(degrees_of(point) + offset), throw.angle, throw.strength)
    :arrow => {
      arrow = point - throw.hand()
      angle = turn_between(degrees_of(arrow), F64(throw.stand + 180))
      nearest(
        throw.stand,
        whole(angle),
        whole((arrow.length() - shortest_arrow) / cells_per_strength),
      )
    }
  }
}

// The four numbers that make a shot.
pub table Dial | label: Str | least: Int    | most: Int    | step: Int | unit: Str {
  stand        | "Position" | 0             | 359          | 1         | "°"
  angle        | "Angle"    | -80           | 80           | 1         | "°"
  strength     | "Strength" | 0             | 100          | 1         | "%"
  size         | "Size"     | smallest_drop | largest_drop | size_step | ""
}

pub fn Dial.reading(self, shot: Shot) -> Int {
  match self {
    :stand => shot.throw.stand
    :angle => shot.throw.angle
    :strength => shot.throw.strength
    :size => shot.size
  }
}

pub fn Dial.written(self, reading: Int) -> Text { "{reading.with_commas()}{@unit}" }

// A dial that has limits stops at them.
pub fn Dial.set(self, shot: Shot, reading: Int) -> Shot {
  Throw { stand, angle, strength } = shot.throw
  match self {
    :stand => Shot { ..shot, throw: nearest(reading, angle, strength) }
    :angle => Shot { ..shot, throw: nearest(stand, reading, strength) }
    :strength => Shot { ..shot, throw: nearest(stand, angle, reading) }
    :size => Shot { ..shot, size: reading.clamp(@least, @most) }
  }
}

// The position goes round and round, while the other two stop at their limits.
fn nearest(stand: Int, angle: Int, strength: Int) -> Throw {
  Throw {
    stand: stand.floor_mod(360),
    angle: angle.clamp(Dial.angle.least, Dial.angle.most),
    strength: strength.clamp(Dial.strength.least, Dial.strength.most),
  }
}

fn whole(number: F64) -> Int { number.round().to_int_clamped() }
