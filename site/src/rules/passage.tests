import random
import ./sketches { sketch }

// A treasure that's three cells square, in the bottom left corner of each drawing.
const pearl = Disc { center: Spot { x: 1, y: 5 }, reach: 2 }

fn way_out(rows: [Str]) -> List<(Int, Int)>? {
  route = try find(sketch(rows.join("\n")), pearl)
  route.map(spot => (spot.x, spot.y))
}

test "a treasure follows a flooded passage round a bend, until it's in the sky" {
  route = way_out(["^^^^^", "^^^^^", "##~~~", "##~~~", "~~~~~", "~~~~~", "~~~~~"])
  expect route == some([(1, 5), (2, 5), (3, 5), (3, 4), (3, 3), (3, 2), (3, 1)])
}

test "one cell of rock or of air makes the passage too narrow" {
  expect way_out(["^^^^^", "^^^^^", "##~~~", "##~~c", "~~~~~", "~~~~~", "~~~~~"]) is none
  expect way_out(["^^^^^", "^^^^^", "##~~~", "##~~.", "~~~~~", "~~~~~", "~~~~~"]) is none
}

test "a passage that's dry, or doesn't reach the surface, is no way out" {
  expect way_out(["^^^^^", "^^^^^", "##...", "##...", ".....", ".....", "....."]) is none
  expect way_out(["^^^^^", "^^^^^", "#####", "##~~~", "~~~~~", "~~~~~", "~~~~~"]) is none
}

test "a treasure passes a narrow shaft by, and takes a wide one that's further off" {
  route = way_out(["^^^^^^^", "^^^^^^^", "~~##~~~", "~~##~~~", "~~~~~~~", "~~~~~~~", "~~~~~~~"])
  expect route?.last() == (5, 1)
}

test "a treasure dips under a wall, if that's the only way up" {
  rows = ["^^^^^^^", "^^^^^^^", "####~~~", "~~~#~~~", "~~~#~~~", "~~~~~~~", "~~~~~~~", "~~~~~~~"]
  route = find(sketch(rows.join("\n")), Disc { ..pearl, center: Spot { x: 1, y: 4 } })
  expect route?.map(spot => spot.y).max() == 6 and route?.last() == Spot { x: 5, y: 1 }
}

const maze_side = 12

// The fewest steps to the sky for a treasure of one cell, by spreading from it a step at a time.
fn fewest_steps(ground: Ground, home: Spot) -> Int? {
  var reached: List<Spot> = [home]
  for steps in 0..maze_side * maze_side {
    if reached.any(spot => ground.at(spot) == :sky) { return steps }
    for spot in copy reached {
      for (dx, dy) in [(1, 0), (-1, 0), (0, 1), (0, -1)] {
        next = Spot { x: spot.x + dx, y: spot.y + dy }
        if ground.at(next) is :water | :sky and not reached.has(next) { reached.push(next) }
      }
    }
  }

  none
}

test "the passage through a maze is a shortest one" (seed: u64) {
  var rng = random.new(seed)
  home = Spot { x: 6, y: 9 }
  is_wet = List.filled_by(maze_side * maze_side, _ => rng.chance(0.7))
  ground = Ground(spot => {
    if spot.y < 0 { return :sky }
    is_in_maze = 0 <= spot.x < maze_side and spot.y < maze_side
    if spot == home or (is_in_maze and is_wet[spot.y * maze_side + spot.x]) {
      :water
    } else {
      :chalk
    }
  })

  steps = find(ground, Disc { center: home, reach: 0 }).map(route => route.size - 1)
  expect steps == fewest_steps(ground, home)
}
