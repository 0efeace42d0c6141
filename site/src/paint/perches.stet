// Where recovered treasures come to rest. The sky has a ring of perches, numbered clockwise from
// the chemist's hand, that are far enough apart for any two treasures and their numbers.
import ../rules/flight {
  Throw, Vector, bearing, center_of, degrees_of, planet_radius, turn_between,
}
import ../rules/treasure { Treasure }

const perch_count = 28
const height = 13.0

// A place for each treasure. They're settled before the first one surfaces, so none has to move.
pub fn places(treasures: [Treasure], throw: Throw) -> List<Vector> {
  stand = F64(throw.stand)
  perches = share_out(treasures.map(it => exit_of(it) - stand), clear_of_chemist(throw))
  perches.map(perch => bearing(stand + turn_to(perch)) * (planet_radius + height))
}

fn turn_to(perch: Int) -> F64 { 360.0 * F64(perch) / F64(perch_count) }

fn exit_of(treasure: Treasure) -> F64 {
  degrees_of(center_of(match treasure.fate {
    :rising(route, _) => route[route.size - 1]
    else => treasure.spot()
  }))
}

// She stands behind her hand, and so takes up two.
fn clear_of_chemist(throw: Throw) -> List<Int> {
  first = if throw.angle < 0 { 2 } else { 1 }
  List.filled_by(perch_count - 2, index => first + index)
}

// Each in turn gets the free perch that's nearest to its exit, which is in degrees from her hand.
fn share_out(exits: [F64], perches: [Int]) -> List<Int> {
  // Every treasure has a perch, and no two have the same.
  claim result.size == exits.size and every perch in result { perches.has(perch) }
  claim every later in 0..result.size {
    every earlier in 0..later { result[earlier] != result[later] }
  }

  var taken = List<Int>()
  for exit in exits {
    free = perches.filter(perch => not taken.has(perch))
    nearest = free.min_by(perch => turn_between(exit, turn_to(perch)).abs())
      else panic("the sky has more perches than a planet has treasures")
    taken.push(nearest)
  }

  taken
}
