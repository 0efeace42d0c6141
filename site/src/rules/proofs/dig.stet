// The proof that a dig has only one end, whether it's watched or skipped. Those differ in when the
// water seeps, but water never affects the drop, and settles in the same cells either way.
part of dig

// `fall` as a plain function, which a claim can call.
fn fallen(dig: Dig) -> Dig? {
  if dig.phase != :falling { return none }
  var next = copy dig
  next.fall()
  next
}

// Whether two digs have got as far as each other, apart from their water and what it has lifted.
spec fn have_fallen_alike(a: Dig, b: Dig) -> Bool {
  a.drop == b.drop
    and a.idle_ticks == b.idle_ticks
    and identical(a.flight, b.flight)
    and identical(a.trail, b.trail)
    and differ_only_in_water(a.ground, b.ground)
    and a.treasures.size == b.treasures.size
    and every i, treasure in a.treasures {
      treasure.kind == b.treasures[i].kind
        and treasure.home == b.treasures[i].home
        and (treasure.fate == :lost) == (b.treasures[i].fate == :lost)
    }
}

// Water doesn't slow the drop, turn it or cost it anything.
pub proof fn water_never_affects_the_drop(a: Dig, b: Dig) {
  require have_fallen_alike(a, b)
  claim if fallen(a) is some(next_a) and fallen(b) is some(next_b) {
    have_fallen_alike(next_a, next_b)
  }

  if fallen(a) is not none and fallen(b) is not none { drop.eats_alike(a.drop, a.ground, b.ground) }
}

// Whether a dig's drop could come to the end that it has in `end`, with any water along the way.
spec fn could_land_as(dig: Dig, end: Dig) -> Bool {
  decreases (dig.drop.units, patience - dig.idle_ticks)

  if dig.phase != :falling { return have_fallen_alike(dig, end) }
  any twin: Dig {
    have_fallen_alike(dig, twin) and fallen(twin) is some(next) and could_land_as(next, end)
  }
}

// By induction on the ticks that are left.
proof fn lands_only_one_way(a: Dig, b: Dig, end_of_a: Dig, end_of_b: Dig) {
  require have_fallen_alike(a, b) and could_land_as(a, end_of_a) and could_land_as(b, end_of_b)
  decreases (a.drop.units, patience - a.idle_ticks)
  claim have_fallen_alike(end_of_a, end_of_b)

  prove every twin_a: Dig {
    every twin_b: Dig {
      if have_fallen_alike(a, twin_a)
          and fallen(twin_a) is some(next_a)
          and could_land_as(next_a, end_of_a)
          and have_fallen_alike(b, twin_b)
          and fallen(twin_b) is some(next_b)
          and could_land_as(next_b, end_of_b) {
        have_fallen_alike(end_of_a, end_of_b)
      }
    }
  } by {
    water_never_affects_the_drop(twin_a, twin_b)
    if fallen(twin_a) is some(next_a) and fallen(twin_b) is some(next_b) {
      lands_only_one_way(next_a, next_b, end_of_a, end_of_b)
    }
  }
}

// A step opens up no end that the dig couldn't have come to before it.
spec fn stays_on_course(before: Dig, after: Dig) -> Bool {
  every end: Dig {
    if could_land_as(after, end) { could_land_as(before, end) }
  }
}

// What holds of a dig after any number of steps.
spec fn descends_from(start: Dig, dig: Dig) -> Bool {
  stays_on_course(start, dig)
    and only_opens_and_floods(start.ground, dig.ground)
    and keeps_pockets_dry(start.ground, dig.ground)
}

proof fn ends_only_one_way(start: Dig, a: Dig, b: Dig) {
  require descends_from(start, a) and a.phase == :over
  require descends_from(start, b) and b.phase == :over
  claim have_ended_alike(a, b)

  prove could_land_as(a, a) and could_land_as(b, b)

  lands_only_one_way(start, start, a, b)
  ground.settles_only_one_way(start.ground, a.ground, b.ground)

  // A passage in one dig is a passage in the other, so that treasure isn't stranded there.
  prove every i in 0..a.treasures.size {
    if a.treasures[i].fate is :recovered(route) {
      passage.is_passage(route, b.ground, b.treasures[i].disc())
    }
  }

  prove every i in 0..a.treasures.size {
    if b.treasures[i].fate is :recovered(route) {
      passage.is_passage(route, a.ground, a.treasures[i].disc())
    }
  }
}
