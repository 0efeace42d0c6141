// The proof that the search ends. It stops at the sky, so it has only so many spots to reach.
part of passage

// The search can get one cell beyond the grid.
const limit = extent + 1
const span = 2 * limit + 1

spec fn spot_numbered(index: Int) -> Spot {
  Spot { x: index % span - limit, y: index / span - limit }
}

spec fn unreached(came_from: Map<Spot, Spot>) -> Int {
  range_list(0, span * span).count(index => not came_from.has(spot_numbered(index)))
}

proof fn reaches_one_more(before: Map<Spot, Spot>, after: Map<Spot, Spot>, spot: Spot) {
  require spot.x.abs() <= limit and spot.y.abs() <= limit and not before.has(spot)
  require every other: Spot { after.has(other) == (before.has(other) or other == spot) }
  claim unreached(after) == unreached(before) - 1

  count_differs_at(
    range_list(0, span * span),
    (spot.y + limit) * span + spot.x + limit,
    index => not before.has(spot_numbered(index)),
    index => not after.has(spot_numbered(index)),
  )
}

// Each spot came from one that was reached before it, so tracing a route back comes to an end.
spec fn has_no_circle(came_from: Map<Spot, Spot>, start: Spot) -> Bool {
  every spot, previous in came_from {
    spot == start
      or (came_from.position(previous) is some(earlier)
        and came_from.position(spot) is some(later)
        and earlier < later)
  }
}
