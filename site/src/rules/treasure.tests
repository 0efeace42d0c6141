import ./grid
import ./ground { Cell }

const ruby = Treasure { kind: :ruby, home: Spot { x: 0, y: -70 } }

// The ruby's cave, and a shaft that goes up from it to the sky, both filled with `filling`.
fn mine(shaft_width: Int, filling: Cell) -> Ground {
  Ground(spot => {
    is_in_shaft = spot.y < -70 and 0 <= spot.x < shaft_width
    if spot.y < -84 {
      :sky
    } else if is_in_shaft or ruby.cave().covers(spot) {
      filling
    } else {
      :chalk
    }
  })
}

expect Kind.all.map(kind => grid.width(kind.reach)) == [3, 5, 7, 9]

test "a treasure is lost if the drop covers even one of its cells" {
  expect ruby.after_meeting(Disc { center: Spot { x: 3, y: -70 }, reach: 2 }).fate == :lost
  expect ruby.after_meeting(Disc { center: Spot { x: 4, y: -70 }, reach: 2 }).fate == :buried
}

test "a stranded treasure says what stopped it" {
  expect ruby.after_flood(mine(0, :hollow)).fate == :stranded(:sealed)
  expect ruby.after_flood(mine(5, :hollow)).fate == :stranded(:dry)
  expect ruby.after_flood(mine(4, :water)).fate == :stranded(:narrow)
}

test "a ruby rises a cell at a time up a shaft that's exactly as wide as it is" {
  var treasure = ruby.after_flood(mine(5, :water))

  // It has to go 2 cells across and 15 up.
  for _ in 0..17 { treasure = treasure.after_rising() }
  expect treasure.fate is :rising(_, _) and treasure.spot() == Spot { x: 2, y: -85 }
  expect treasure.after_rising().fate is :recovered(_)
}

test "a lost treasure doesn't rise, however good the passage" {
  lost = Treasure { ..ruby, fate: :lost }
  expect lost.after_flood(mine(5, :water)).after_rising() == lost
}

test "treasures are numbered within their kind, if there's more than one" {
  kinds: List<Kind> = [:ruby, :pearl, :ammonite, :ruby, :pearl, :ruby]
  all = List.filled_by(6, i => Treasure { kind: kinds[i], home: Spot { x: -i, y: 0 } })
  expect all.map(it => it.number_among(all)) == [some(1), some(1), none, some(2), some(2), some(3)]
  expect Treasure { ..all[3], fate: :lost }.number_among(all) == 2
}
