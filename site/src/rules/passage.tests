import ./sketches { sketch }

// A treasure that's three cells square, in the bottom left corner of each drawing.
const pearl = Disc { center: Spot { x: 1, y: 5 }, reach: 2 }

fn way_out(rows: [Str]) -> List<(Int, Int)>? {
  route = try find(sketch(rows.join("\n")), pearl)
  route.map(spot => (spot.x, spot.y))
}

test "a treasure follows a flooded passage round a bend, until it's in the sky" {
  route = way_out(["^^^^^", "^^^^^", "##~~~", "##~~~", "~~~~~", "~~~~~", "~~~~~"])
  expect route == some([(1, 5), (2, 5), (3, 5), (3, 4), (3, 3), (3, 2), (3, 1)])
}

test "one cell of rock or of air makes the passage too narrow" {
  expect way_out(["^^^^^", "^^^^^", "##~~~", "##~~c", "~~~~~", "~~~~~", "~~~~~"]) is none
  expect way_out(["^^^^^", "^^^^^", "##~~~", "##~~.", "~~~~~", "~~~~~", "~~~~~"]) is none
}

test "a passage that's dry, or doesn't reach the surface, is no way out" {
  expect way_out(["^^^^^", "^^^^^", "##...", "##...", ".....", ".....", "....."]) is none
  expect way_out(["^^^^^", "^^^^^", "#####", "##~~~", "~~~~~", "~~~~~", "~~~~~"]) is none
}

test "a treasure passes a narrow shaft by, and takes a wide one that's further off" {
  route = way_out(["^^^^^^^", "^^^^^^^", "~~##~~~", "~~##~~~", "~~~~~~~", "~~~~~~~", "~~~~~~~"])
  expect route?.last() == (5, 1)
}
