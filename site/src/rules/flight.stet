// The drop's motion. It's worked out in floats, and only suggests where the drop goes next, so no
// rule depends on how they round. Distances are in cells, and times are in ticks.
import json { Json }
import vectors { Vec2, vec2 }
import ./grid { Spot }

pub type Vector = Vec2<F64>

pub const planet_radius = 84.0
const hand_height = 9.0
const fastest_throw = 0.32

// Gravity grows toward the center, so each loop overshoots the last and together they make a
// rosette. Outside the core, a circular orbit has the same speed at any depth. Inside, gravity
// fades.
const orbit_speed = 0.42
const core_radius = 16.0

// The share of its speed that a drop loses to one unit of drag across its whole width.
const slowing = 0.0002

// Where the chemist stands, in degrees clockwise from the top of the planet.
pub type Stand = Int where 0 <= it < 360

// How far she aims from straight down, in degrees. A positive angle goes clockwise round the
// planet.
pub type Angle = Int where -80 <= it <= 80
pub type Strength = Int where 0 <= it <= 100

pub data Throw is Json { stand: Stand, angle: Angle, strength: Strength }

pub const first_throw = Throw { stand: 0, angle: 45, strength: 50 }

// A vector of length 1 that points this many degrees clockwise from the top.
pub fn bearing(degrees: F64) -> Vector {
  vec2(degrees.to_radians().sin(), -degrees.to_radians().cos())
}

pub fn degrees_of(vector: Vector) -> F64 { vector.x.atan2(-vector.y).to_degrees() }

// The shorter turn from one bearing to another, from -180 to 180 degrees.
pub fn turn_between(from: F64, to: F64) -> F64 { (to - from + 180.0).floor_mod(360.0) - 180.0 }

pub fn nearest_spot(position: Vector) -> Spot {
  Spot { x: position.x.round().to_int_clamped(), y: position.y.round().to_int_clamped() }
}

pub fn center_of(spot: Spot) -> Vector { vec2(F64(spot.x), F64(spot.y)) }

pub fn Throw.hand(self) -> Vector { bearing(F64(@stand)) * (planet_radius + hand_height) }
pub fn Throw.direction(self) -> Vector { bearing(F64(@stand + 180 - @angle)) }

// `spin` is how fast the planet turns clockwise, in radians a tick.
pub data Flight { position: Vector, velocity: Vector, spin: F64 }

pub fn Flight.new(throw: Throw, spin: F64) -> Flight {
  speed = fastest_throw * F64(throw.strength) / 100.0
  Flight { position: throw.hand(), velocity: throw.direction() * speed, spin }
}

// Moves on by a tick, in which a drop of this width met this much drag.
pub fn Flight.advance(edit self, drag: Int, width: Int) {
  pull = orbit_speed * orbit_speed / (@position.length_squared() + core_radius * core_radius)

  // We turn with the planet, so the drop seems to veer the other way, as Foucault's pendulum does.
  veered = @velocity.rotate(vec2((2.0 * @spin).cos(), -(2.0 * @spin).sin()))
  kept = 1.0 - slowing * F64(drag) / F64(width)
  @velocity = (veered - @position * pull) * kept
  @position = @position + @velocity
}
