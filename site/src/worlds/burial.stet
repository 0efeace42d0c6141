// Buries treasures beside the path of a chosen throw, so that the throw recovers them all.
import random
import vectors { vec2 }
import ../rules/dig { Dig, Mark, Planet }
import ../rules/flight { Throw, Vector, center_of, nearest_spot }
import ../rules/grid { Disc }
import ../rules/ground { Ground }
import ../rules/treasure { Kind, Treasure }

const places_tried = 400

// Each full trial takes a moment, so a treasure that keeps failing them is given up.
const trials_allowed = 8
const least_distance_between_treasures = 30.0

// Nearly every throw crosses the middle, so a treasure there would be hard not to hit.
const least_distance_from_center = 32.0

// A treasure is left out if no place is found for it.
pub fn bury(barren: Planet, solution: Throw, kinds: [Kind], seed: u64) -> Planet {
  claim if barren.treasures.is_empty() { is_won_by(result, solution) }

  var planet = copy barren, rng = random.new(seed)
  for index, kind in kinds {
    // The treasures are spread along the path, in the order that they're listed.
    earliest = F64(index) / F64(kinds.size + 1)
    if bury_one(planet, solution, kind, earliest, edit rng) is some(richer) { planet = richer }
  }

  planet
}

// Whether a dig of this throw ends with each of the planet's treasures recovered.
pub spec fn is_won_by(planet: Planet, throw: Throw) -> Bool {
  every i in 0..planet.treasures.size {
    played(planet, throw).treasures.get(i)?.fate is some(:recovered(_))
  }
}

pub fn is_solved_by(planet: Planet, throw: Throw) -> Bool {
  claim result == is_won_by(planet, throw)

  played(planet, throw).recovered_count() == planet.treasures.size
}

fn played(planet: Planet, throw: Throw) -> Dig {
  var dig = Dig(planet, throw)
  dig.finish()
  dig
}

// A guess proposes each place, and playing the whole dig decides.
fn bury_one(
  planet: Planet,
  solution: Throw,
  kind: Kind,
  earliest: F64,
  edit rng: random.Rng,
) -> Planet? {
  claim if result is some(richer) { is_won_by(richer, solution) }

  var dig = Dig(planet, solution), trials = 0
  dig.finish_falling()
  wide_marks = dig.trail.count(mark => mark.reach > kind.reach)
  if wide_marks < 2 { return none }

  for _ in 0..places_tried {
    share = earliest + (1.0 - earliest) * rng.float()
    tick = (share * F64(wide_marks)).to_int_clamped(1, wide_marks - 1)
    treasure = beside(dig.trail[tick - 1], dig.trail[tick], kind, is_left: rng.chance(0.5))
    if not (is_clear_of(dig.trail, treasure) and has_space(planet, treasure)) { continue }

    richer = with_treasure(planet, treasure)
    if is_solved_by(richer, solution) { return richer }
    trials += 1
    if trials == trials_allowed { break }
  }

  none
}

fn radius_of(reach: Int) -> F64 { F64(reach).sqrt() }

// A treasure placed so that the drop's edge passes halfway between it and the wall of its cave.
fn beside(before: Mark, mark: Mark, kind: Kind, is_left: Bool) -> Treasure {
  heading = (mark.position - before.position).normalize_or_zero()
  sideways: Vector = vec2(heading.y, -heading.x) * (if is_left { 1.0 } else { -1.0 })
  distance = radius_of(mark.reach) + (radius_of(kind.reach) + radius_of(kind.cave_reach)) / 2.0
  Treasure { kind, home: nearest_spot(mark.position + sideways * distance) }
}

// The margin lets a throw that's a little off succeed too.
fn is_clear_of(trail: [Mark], treasure: Treasure) -> Bool {
  clearance = radius_of(treasure.kind.reach) + 1.5
  trail.all(
    mark => (mark.position - center_of(treasure.home)).length() > radius_of(mark.reach) + clearance
  )
}

// A cave needs walls of rock, so that it starts out sealed and dry.
fn has_space(planet: Planet, treasure: Treasure) -> Bool {
  if center_of(treasure.home).length() < least_distance_from_center { return false }
  is_crowded = planet.treasures.any(other => {
    (center_of(other.home) - center_of(treasure.home)).length() < least_distance_between_treasures
  })

  not is_crowded and treasure.cave().spots().all(spot => {
    Disc { center: spot, reach: 9 }.spots().all(wall => planet.ground.at(wall).is_rock())
  })
}

fn with_treasure(planet: Planet, treasure: Treasure) -> Planet {
  var ground: Ground = copy planet.ground
  for spot in treasure.cave().spots() { ground.hollow_out(spot) }
  Planet { ..planet, ground, treasures: planet.treasures + [treasure] }
}
