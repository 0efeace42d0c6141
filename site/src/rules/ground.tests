import ./sketches { draw, sketch }

test "water spreads one cell at a time, and stops at rock and at the sky" {
  var ground = sketch("^..~.#.")
  expect ground.seep() and draw(ground, 7, 1) == "^.~~~#."
  expect ground.seep() and draw(ground, 7, 1) == "^~~~~#."
  expect not ground.seep() and draw(ground, 7, 1) == "^~~~~#."
}

test "water doesn't leak past a corner until the rock there is dissolved" {
  var ground = sketch("~I\nc.")
  expect not ground.seep()
  ground.hollow_out(Spot { x: 1, y: 0 })
  expect ground.seep() and ground.seep()
  expect draw(ground, 2, 2) == "~~\nc~"
}

test "beyond the grid there's only sky" {
  ground = Ground(_ => :iron)
  expect ground.at(Spot { x: extent, y: -extent }) == :iron
  expect ground.at(Spot { x: extent + 1, y: 0 }) == :sky
}

test "two grounds differ in just the cells that aren't alike" {
  expect sketch("#.#\n##~").differences_from(sketch("#.c\n##."))
    == [Spot { x: 2, y: 0 }, Spot { x: 2, y: 1 }]
}
