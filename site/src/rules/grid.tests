fn disc(x: Int, y: Int, reach: Reach) -> Disc { Disc { center: Spot { x, y }, reach } }

expect disc(4, -2, 0).spots() == [Spot { x: 4, y: -2 }]
expect disc(0, 0, 2).spots().size == 9 and width(2) == 3
expect disc(0, 0, 5).spots().size == 21 and width(5) == 5

test "discs touch when they share a cell, and not when they're only side by side" {
  expect disc(0, 0, 5).touches(disc(3, 0, 2))
  expect not disc(0, 0, 5).touches(disc(4, 0, 2))

  // These two overlap only where the larger has its corner cut off.
  expect not disc(0, 0, 5).touches(disc(3, 3, 2))
}

test "a step toward a far goal goes one cell" {
  expect Spot { x: 0, y: 0 }.step_toward(Spot { x: 9, y: -9 }) == Spot { x: 1, y: -1 }
}
