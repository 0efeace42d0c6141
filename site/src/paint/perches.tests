// Tests of where recovered treasures come to rest in the sky.
import vectors { vec2 }
import ../rules/dig { Dig }
import ../rules/flight { nearest_spot }
import ../rules/grid { Spot }
import ../rules/treasure { Kind }
import ../samples { finished }
import ../worlds/atlas
import ./pen { half_view }

data Circle { center: Vector, radius: F64 }

// What's drawn of a treasure at rest: itself, enlarged and with a crown's points, and its number.
fn circles_of(treasure: Treasure, center: Vector) -> [Circle; 2] {
  radius = F64(treasure.kind.reach).sqrt() + 0.4
  [
    Circle { center, radius: 1.4 * 1.2 * radius },
    Circle { center: center + vec2(0.7, -0.7) * (radius + 4.6), radius: 3.7 },
  ]
}

// Each is tried at the top and the bottom of its bobbing.
fn expect_all_in_view(treasures: [Treasure], throw: Throw) {
  var others = List<Circle>()
  for index, place in places(treasures, throw) {
    if treasures[index].fate is not :recovered(_) { continue }
    circles = [0.992, 1.008].flat_map(bob => circles_of(treasures[index], place * bob))
    for Circle { center, radius } in circles {
      expect max(center.x.abs(), center.y.abs()) + radius <= half_view
      expect center.length() - radius >= planet_radius - 1.0
      expect others.all(other => (other.center - center).length() >= other.radius + radius)
    }

    others.extend(circles)
  }
}

test "the treasures that these throws recover come to rest apart" {
  (planet, throw, count) = each(
    (357, Throw { stand: 145, angle: -58, strength: 67 }, 4),
    (7, Throw { stand: 120, angle: -72, strength: 75 }, 4),
    (8, Throw { stand: 205, angle: 58, strength: 68 }, 5),
  )
  dig = finished(atlas.level(planet).planet, throw)
  expect dig.recovered_count() == count
  expect_all_in_view(dig.treasures, throw)
}

// A tunnel's mouth is a whole number of degrees round, or near the last one, as most are.
type Mouth = anywhere(u16) | nearby(i8)

test "so do any five, wherever they come out and the chemist stands" (
  throw: Throw,
  haul: [(Kind, Mouth); 5],
) {
  var treasures = List<Treasure>(), degrees = F64(throw.stand)
  for (kind, mouth) in haul {
    degrees = match mouth {
      :anywhere(whole) => F64(whole)
      :nearby(step) => degrees + F64(step) / 8.0
    }

    exit = nearest_spot(bearing(degrees) * (planet_radius + 1.0))
    treasures.push(Treasure { kind, home: Spot { x: 0, y: 0 }, fate: :recovered([exit]) })
  }

  expect_all_in_view(treasures, throw)
}

test "no treasure's place changes while the others are still rising" {
  level = atlas.level(each(7, 8, 357))
  throw = level.recipe.solution
  var dig = Dig(level.planet, throw)
  skipped = finished(level.planet, throw)
  while dig.phase != :over {
    dig.advance()
    if dig.recovered_count() > 0 {
      expect places(dig.treasures, throw) == places(skipped.treasures, throw)
    }
  }
}
