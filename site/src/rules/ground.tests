import json
import ./sketches { draw, sketch }

test "water spreads one cell at a time, and stops at rock and at the sky" {
  var ground = sketch("^..~.#.")
  expect ground.seep() and draw(ground, 7, 1) == "^.~~~#."
  expect ground.seep() and draw(ground, 7, 1) == "^~~~~#."
  expect not ground.seep() and draw(ground, 7, 1) == "^~~~~#."
}

test "water doesn't leak past a corner until the rock there is dissolved" {
  var ground = sketch("~I\nc.")
  expect not ground.seep()
  ground.hollow_out(Spot { x: 1, y: 0 })
  expect ground.seep() and ground.seep()
  expect draw(ground, 2, 2) == "~~\nc~"
}

test "beyond the grid there's only sky" {
  ground = Ground(_ => :iron)
  expect ground.at(Spot { x: extent, y: -extent }) == :iron
  expect ground.at(Spot { x: extent + 1, y: 0 }) == :sky
}

test "two grounds differ in just the cells that aren't alike" {
  expect sketch("#.#\n##~").differences_from(sketch("#.c\n##."))
    == [Spot { x: 2, y: 0 }, Spot { x: 2, y: 1 }]
}

test "a ground reads back as it was saved" (pattern: List<Cell>, stretch: u8) {
  ground = Ground(spot => pattern.get(index_of(spot) / (Int(stretch) + 1) % 16) else :sky)
  expect json.decode<Ground>(json.encode(ground)).differences_from(ground) == []
}

// If this changes, so do the planets that players have saved.
test "a saved ground has these digits, and its water goes on spreading" {
  var ground = json.decode<Ground>("[10,21,12,13,14,313235]")
  expect List.filled_by(7, i => ground.at(spot_of(i)))
    == [Cell.sky, :hollow, :hollow, :water, :chalk, :clay, :iron]
  expect ground.seep() and ground.at(spot_of(2)) == :water
}

test "a saved ground that's damaged can't be read" {
  text = each("[]", "[313280]", "[313300]", "[313296]", "[-10,313300]", "[9000000000000000]")
  expect json.try_decode<Ground>(text) is none
}
