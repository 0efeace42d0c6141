// The proof that where the water ends up doesn't depend on when it seeps.
part of ground

// In whatever order the rock was dissolved and the water spread, it settles in the same cells.
pub proof fn settles_only_one_way(start: Ground, a: Ground, b: Ground) {
  require differ_only_in_water(a, b)
  require only_opens_and_floods(start, a) and keeps_pockets_dry(start, a)
  require only_opens_and_floods(start, b) and keeps_pockets_dry(start, b)
  require every spot: Spot {
    not is_about_to_flood(a, spot) and not is_about_to_flood(b, spot)
  }

  claim every spot: Spot { a.at(spot) == b.at(spot) }

  // The hollows that are left in each are a dry pocket of the other.
  prove is_dry(hollows(a), start) and is_walled_off(hollows(a), b)
  prove is_dry(hollows(b), start) and is_walled_off(hollows(b), a)
}

spec fn hollows(ground: Ground) -> [Spot] {
  claim result.size <= side * side
  claim every spot: Spot { result.has(spot) == (ground.at(spot) == :hollow) }

  spots = range_list(0, side * side).map(index => spot_of(index))
  prove every spot: Spot {
    if is_on_grid(spot) { spots[index_of(spot)] == spot }
  }

  spots.filter(spot => ground.at(spot) == :hollow)
}
