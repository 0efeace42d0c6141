// The proof that water doesn't change what the drop eats, what that costs, or how much it drags.
part of drop

pub data Meal { drop: Drop, ground: Ground, drag: Int }

// `eat` as a plain function, which a claim can call.
pub fn meal(drop: Drop, ground: Ground) -> Meal {
  var eater = copy drop, eaten = copy ground
  drag = eater.eat(edit eaten)
  Meal { drop: eater, ground: eaten, drag }
}

pub proof fn eats_alike(drop: Drop, a: Ground, b: Ground) {
  require differ_only_in_water(a, b)
  require meal(drop, a) returns _ and meal(drop, b) returns _
  claim meal(drop, a).drop == meal(drop, b).drop and meal(drop, a).drag == meal(drop, b).drag
  claim differ_only_in_water(meal(drop, a).ground, meal(drop, b).ground)

  bites_alike(drop, a, b, min(Drop.eat.given(drop, a).passes(), Drop.eat.given(drop, b).passes()))
  prove Drop.eat.given(drop, a).passes() == Drop.eat.given(drop, b).passes()
}

// The two meals are alike after each cell.
proof fn bites_alike(drop: Drop, a: Ground, b: Ground, n: Int) {
  require differ_only_in_water(a, b) and n >= 0
  require Drop.eat.given(drop, a).reaches(n) and Drop.eat.given(drop, b).reaches(n)
  claim Drop.eat.given(drop, a).after(n).self == Drop.eat.given(drop, b).after(n).self
  claim Drop.eat.given(drop, a).after(n).drag == Drop.eat.given(drop, b).after(n).drag
  claim differ_only_in_water(
    Drop.eat.given(drop, a).after(n).ground,
    Drop.eat.given(drop, b).after(n).ground,
  )

  if n > 0 { bites_alike(drop, a, b, n - 1) }
}
