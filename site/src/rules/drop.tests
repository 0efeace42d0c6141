import ./grid
import ./sketches { draw, sketch }

const middle = Spot { x: 1, y: 1 }

test "chalk costs 1, clay 2 and iron 5, and water and air are free" {
  var ground = sketch("#cI#\n~.^#\n##c#"), drop = Drop(middle, 100)
  expect drop.eat(edit ground) == 3 * 1 + 2 * 3 + 6
  expect draw(ground, 4, 3) == "...#\n~.^#\n...#"
  expect drop.dissolved == Tally { chalk: 3, clay: 2, iron: 1 }
  expect drop.units == 88 and drop.wasted == 0
}

test "the drop vanishes at exactly zero, and dissolves nothing after that" {
  var ground = sketch("###\n###\n###"), drop = Drop(middle, 4)
  _ = drop.eat(edit ground)
  expect drop.is_gone() and drop.wasted == 0
  expect drop.eat(edit ground) == 0
  expect draw(ground, 3, 3) == "...\n.##\n###"
}

test "a cell that costs more than is left uses up the drop, and stays whole" {
  var ground = sketch("#I#\n###\n###"), drop = Drop(middle, 5)
  _ = drop.eat(edit ground)
  expect drop.is_gone() and drop.wasted == 4
  expect draw(ground, 3, 3) == ".I#\n###\n###"
}

test "the drop narrows as its units go" {
  widths = [12_000, 9000, 4500, 1500, 1].map(units => grid.width(reach_for(units)))
  expect widths == [11, 9, 7, 5, 3]
}
