// The proof that water makes no difference to the drop.
part of dig

// `fall` as a plain function, which a claim can call.
fn fallen(dig: Dig) -> Dig? {
  if dig.phase != :falling { return none }
  var next = copy dig
  next.fall()
  next
}

// Whether two digs have got as far as each other, apart from their water and what it has lifted.
spec fn have_fallen_alike(a: Dig, b: Dig) -> Bool {
  a.drop == b.drop
    and a.idle_ticks == b.idle_ticks
    and identical(a.flight, b.flight)
    and identical(a.trail, b.trail)
    and differ_only_in_water(a.ground, b.ground)
    and a.treasures.size == b.treasures.size
    and every i, treasure in a.treasures {
      treasure.kind == b.treasures[i].kind
        and treasure.home == b.treasures[i].home
        and (treasure.fate == :lost) == (b.treasures[i].fate == :lost)
    }
}

// Water doesn't slow the drop, turn it or cost it anything.
pub proof fn water_never_affects_the_drop(a: Dig, b: Dig) {
  require have_fallen_alike(a, b)
  claim if fallen(a) is some(next_a) and fallen(b) is some(next_b) {
    have_fallen_alike(next_a, next_b)
  }

  if fallen(a) is not none and fallen(b) is not none { drop.eats_alike(a.drop, a.ground, b.ground) }
}
