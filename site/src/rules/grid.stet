// Places and round shapes on the grid of cells that a planet is made of.
import json { Json }

// The address of a cell. The planet's center is at (0, 0), and y points down.
pub data Spot is Json { x: Int, y: Int }

// The four spots that share an edge with this one.
pub fn Spot.neighbors(self) -> [Spot; 4] {
  claim every other: Spot { result.has(other) == share_an_edge(self, other) }

  [
    Spot { x: @x, y: @y - 1 },
    Spot { x: @x + 1, y: @y },
    Spot { x: @x, y: @y + 1 },
    Spot { x: @x - 1, y: @y },
  ]
}

pub spec fn share_an_edge(a: Spot, b: Spot) -> Bool { (a.x - b.x).abs() + (a.y - b.y).abs() == 1 }

// Whether two spots are the same, or meet at an edge or a corner.
pub spec fn are_close(a: Spot, b: Spot) -> Bool {
  (a.x - b.x).abs() <= 1 and (a.y - b.y).abs() <= 1
}

// The next spot on the way to a goal, which may be diagonal.
pub fn Spot.step_toward(self, goal: Spot) -> Spot {
  claim are_close(self, result)
  claim if are_close(self, goal) { result == goal }

  Spot { x: goal.x.clamp(@x - 1, @x + 1), y: goal.y.clamp(@y - 1, @y + 1) }
}

// The square of a disc's radius. Being a square, it lets a disc shrink in finer steps than a cell.
pub type Reach = Int where 0 <= it <= 120

// How many cells a disc extends to each side of its center.
pub fn half_width(reach: Reach) -> Int {
  claim 0 <= result <= 10
  claim result * result <= reach < (result + 1) * (result + 1)

  match reach {
    0 => 0
    1..=3 => 1
    4..=8 => 2
    9..=15 => 3
    16..=24 => 4
    25..=35 => 5
    36..=48 => 6
    49..=63 => 7
    64..=80 => 8
    81..=99 => 9
    else => 10
  }
}

// How many cells a disc is across.
pub fn width(reach: Reach) -> Int { 2 * half_width(reach) + 1 }

// The drop, each treasure and each cave is a disc of cells.
pub data Disc { center: Spot, reach: Reach }

pub spec fn is_inside(spot: Spot, disc: Disc) -> Bool {
  (dx, dy) = (spot.x - disc.center.x, spot.y - disc.center.y)
  dx * dx + dy * dy <= disc.reach
}

pub fn Disc.covers(self, spot: Spot) -> Bool {
  claim result == is_inside(spot, self)

  (dx, dy) = (spot.x - @center.x, spot.y - @center.y)
  dx * dx + dy * dy <= @reach
}

pub fn Disc.spots(self) -> List<Spot> {
  claim every spot: Spot { result.has(spot) == is_inside(spot, self) }

  half = half_width(@reach)
  var spots = List<Spot>()
  for y in @center.y - half..@center.y + half + 1 {
    for x in @center.x - half..@center.x + half + 1 {
      invariant every spot: Spot {
        spots.has(spot) == (is_inside(spot, self) and (spot.y < y or (spot.y == y and spot.x < x)))
      }

      if @covers(Spot { x, y }) { spots.push(Spot { x, y }) }
    }
  }

  spots
}

pub spec fn share_a_cell(a: Disc, b: Disc) -> Bool {
  any spot: Spot { is_inside(spot, a) and is_inside(spot, b) }
}

pub fn Disc.touches(self, other: Disc) -> Bool {
  claim result == share_a_cell(self, other)

  proof stays_within_half_width(self)
  proof stays_within_half_width(other)
  span = half_width(@reach) + half_width(other.reach)
  if (@center.x - other.center.x).abs() > span or (@center.y - other.center.y).abs() > span {
    return false
  }

  @spots().any(spot => other.covers(spot))
}

proof fn stays_within_half_width(disc: Disc) {
  claim every spot: Spot {
    if is_inside(spot, disc) {
      (spot.x - disc.center.x).abs() <= half_width(disc.reach)
        and (spot.y - disc.center.y).abs() <= half_width(disc.reach)
    }
  }
}
