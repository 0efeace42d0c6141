// Finds a treasure's way to the surface.
import ./grid { Disc, Spot, is_inside, share_an_edge }
import ./ground { Ground, extent }

part proofs/passage

// Whether all of a treasure would be in water or in the open sky, if it were centered on `center`.
pub spec fn has_room(ground: Ground, treasure: Disc, center: Spot) -> Bool {
  every spot: Spot {
    if is_inside(spot, Disc { center, reach: treasure.reach }) { ground.at(spot) is :water | :sky }
  }
}

// A passage leads from the treasure to the sky without a gap, and has room for it all the way.
pub spec fn is_passage(route: [Spot], ground: Ground, treasure: Disc) -> Bool {
  route.size > 0
    and route[0] == treasure.center
    and ground.at(route[route.size - 1]) == :sky
    and every i in 1..route.size { share_an_edge(route[i - 1], route[i]) }
    and every i in 0..route.size { has_room(ground, treasure, route[i]) }
}

pub spec fn is_trapped(ground: Ground, treasure: Disc) -> Bool {
  every route: List<Spot> { not is_passage(route, ground, treasure) }
}

// The search is breadth first, so that the passage is a shortest one.
pub fn find(ground: Ground, treasure: Disc) -> List<Spot>? {
  claim if result is some(route) {
    is_passage(route, ground, treasure)
  } else {
    is_trapped(ground, treasure)
  }

  if not fits(ground, treasure, treasure.center) { return none }
  var came_from = Map<Spot, Spot>(), queue: List<Spot> = [treasure.center], next = 0
  came_from[treasure.center] = treasure.center
  while next < queue.size {
    decreases queue.size - next + unreached(came_from)
    invariant came_from.has(treasure.center) and leads_back(came_from, ground, treasure)
    invariant has_no_circle(came_from, treasure.center)
    invariant every spot: Spot { came_from.has(spot) == queue.has(spot) }
    invariant every i in 0..next { is_explored(queue[i], came_from, ground, treasure) }

    here = queue[next]
    if ground.at(here) == :sky { return trace_back(here, came_from, ground, treasure) }
    spec spots_in_all = queue.size + unreached(came_from)
    for neighbor in here.neighbors() {
      invariant queue.size + unreached(came_from) == spots_in_all
      invariant came_from.has(here) and leads_back(came_from, ground, treasure)
      invariant has_no_circle(came_from, treasure.center)

      if came_from.has(neighbor) or not fits(ground, treasure, neighbor) { continue }
      spec before = came_from
      came_from[neighbor] = here
      proof reaches_one_more(before, came_from, neighbor)
      queue.push(neighbor)
    }

    prove every i in 0..4 {
      if has_room(ground, treasure, here.neighbors()[i]) { came_from.has(here.neighbors()[i]) }
    }

    prove is_explored(here, came_from, ground, treasure)
    next += 1
  }

  prove every route: List<Spot> { not is_passage(route, ground, treasure) } by {
    if is_passage(route, ground, treasure) {
      stays_in_explored(route, route.size - 1, came_from, ground, treasure)
    }
  }

  none
}

fn fits(ground: Ground, treasure: Disc, center: Spot) -> Bool {
  claim result == has_room(ground, treasure, center)

  Disc { center, reach: treasure.reach }.spots().all(spot => ground.at(spot) is :water | :sky)
}

fn trace_back(
  exit: Spot,
  came_from: Map<Spot, Spot>,
  ground: Ground,
  treasure: Disc,
) -> List<Spot> {
  proved require came_from.has(exit)
    and ground.at(exit) == :sky
    and leads_back(came_from, ground, treasure)
    and has_no_circle(came_from, treasure.center)
  claim is_passage(result, ground, treasure)

  var route: List<Spot> = [exit], here = exit
  while here != treasure.center {
    decreases came_from.position(here) else 0
    invariant route.size > 0 and route[0] == exit and route[route.size - 1] == here
    invariant every i in 0..route.size { came_from.has(route[i]) }
    invariant every i in 1..route.size { share_an_edge(route[i], route[i - 1]) }

    here = came_from.get(here) else panic("every spot that was reached came from another")
    route.push(here)
  }

  route.reversed()
}

// Each spot that the search has reached has room, and is beside the one that it came from.
spec fn leads_back(came_from: Map<Spot, Spot>, ground: Ground, treasure: Disc) -> Bool {
  every spot, previous in came_from {
    has_room(ground, treasure, spot)
      and (spot == treasure.center or (came_from.has(previous) and share_an_edge(previous, spot)))
  }
}

// A spot is explored once it's known not to be a way out, and its neighbors have all been tried.
spec fn is_explored(
  spot: Spot,
  came_from: Map<Spot, Spot>,
  ground: Ground,
  treasure: Disc,
) -> Bool {
  ground.at(spot) != :sky and every other: Spot {
    if share_an_edge(spot, other) and has_room(ground, treasure, other) { came_from.has(other) }
  }
}

// When the search runs out, a passage could never leave the spots that it explored.
proof fn stays_in_explored(
  route: [Spot],
  step: Int,
  came_from: Map<Spot, Spot>,
  ground: Ground,
  treasure: Disc,
) {
  require is_passage(route, ground, treasure) and 0 <= step < route.size
  require came_from.has(treasure.center)
  require every spot, _ in came_from { is_explored(spot, came_from, ground, treasure) }
  claim came_from.has(route[step])

  if step > 0 {
    stays_in_explored(route, step - 1, came_from, ground, treasure)
  }
}
