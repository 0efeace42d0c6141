// A treasure, and what can become of it.
import ./grid { Disc, Reach, Spot, is_inside, share_a_cell, share_an_edge }
import ./ground { Ground }
import ./passage { is_passage, is_trapped }

// Each treasure lies in the middle of a small cave, which the drop can open without touching it.
pub table Kind | title: Str | reach: Reach | cave_reach: Reach {
  pearl        | "Pearl"    | 2            | 42
  ruby         | "Ruby"     | 5            | 56
  ammonite     | "Ammonite" | 10           | 72
  crown        | "Crown"    | 18           | 110
}

// Why a treasure stayed where it was.
pub type Obstacle = sealed | dry | narrow

pub type Fate =
  | buried
  | lost
  | stranded(Obstacle)
  | rising(route: List<Spot>, step: Size)
  | recovered(route: List<Spot>)

pub data Treasure { kind: Kind, home: Spot, fate: Fate = :buried }

// The claims on what touches a treasure, and where it fits, all go by this.
pub fn Treasure.disc(self) -> Disc {
  claim result.center == @home and result.reach == @kind.reach

  Disc { center: @home, reach: @kind.reach }
}

pub fn Treasure.cave(self) -> Disc {
  claim result.center == @home and result.reach > @kind.reach

  Disc { center: @home, reach: @kind.cave_reach }
}

// Treasures of one kind are numbered from 1, in the order of all that their planet began with. One
// that's alone of its kind has no number.
pub fn Treasure.number_among(self, all: [Treasure]) -> Int? {
  alike = all.filter(other => other.kind == @kind)
  if alike.size < 2 { return none }
  alike.find_where(other => other.home == @home).map(index => index + 1)
}

pub spec fn place_of(treasure: Treasure) -> Spot {
  match treasure.fate {
    :rising(route, step) => route.get(step) else treasure.home
    :recovered(route) => route.last() else treasure.home
    :buried | :lost | :stranded(_) => treasure.home
  }
}

pub fn Treasure.spot(self) -> Spot {
  claim result == place_of(self)

  match @fate {
    :rising(route, step) => route[step]
    :recovered(route) => route[route.size - 1]
    :buried | :lost | :stranded(_) => @home
  }
}

// A treasure that has left home is on a passage, and one that's stranded has none, for the reason
// that it gives.
pub spec fn is_fair(treasure: Treasure, ground: Ground) -> Bool {
  match treasure.fate {
    :rising(route, step) => step < route.size and is_passage(route, ground, treasure.disc())
    :recovered(route) => is_passage(route, ground, treasure.disc())
    :stranded(obstacle) =>
      is_trapped(ground, treasure.disc()) and is_true_reason(obstacle, treasure, ground)
    :buried | :lost => true
  }
}

spec fn is_true_reason(obstacle: Obstacle, treasure: Treasure, ground: Ground) -> Bool {
  is_flooded = ground.at(treasure.home) == :water
  match obstacle {
    :sealed => not is_flooded and not has_gap(treasure.cave(), ground)
    :dry => not is_flooded and has_gap(treasure.cave(), ground)
    :narrow => is_flooded
  }
}

// Whether any cell of a cave's wall is missing.
pub spec fn has_gap(cave: Disc, ground: Ground) -> Bool {
  any inner: Spot {
    any wall: Spot {
      is_inside(inner, cave)
        and share_an_edge(inner, wall)
        and not is_inside(wall, cave)
        and not ground.at(wall).is_rock()
    }
  }
}

pub fn Treasure.after_meeting(self, drop: Disc) -> Treasure {
  claim result == if share_a_cell(@disc(), drop) { Treasure { ..self, fate: :lost } } else { self }

  if @disc().touches(drop) { Treasure { ..self, fate: :lost } } else { self }
}

// Once the water has settled, a treasure that's still buried either sets off or is stranded.
pub fn Treasure.after_flood(self, ground: Ground) -> Treasure {
  claim result.kind == @kind and result.home == @home
  claim if @fate is :buried {
    result.fate is :rising(_, 0) | :stranded(_) and is_fair(result, ground)
  } else {
    result == self
  }

  if @fate is not :buried { return self }
  route = passage.find(ground, @disc())
    else return Treasure { ..self, fate: :stranded(@obstacle(ground)) }
  Treasure { ..self, fate: :rising(route, 0) }
}

pub spec fn steps_left(treasure: Treasure) -> Int {
  if treasure.fate is :rising(route, step) { max(route.size - step, 1) } else { 0 }
}

pub fn Treasure.after_rising(self) -> Treasure {
  :rising(route, step) = @fate else return self
  Treasure {
    ..self,
    fate: if step + 1 < route.size { :rising(route, step + 1) } else { :recovered(route) },
  }
}

fn Treasure.obstacle(self, ground: Ground) -> Obstacle {
  if ground.at(@home) == :water { return :narrow }
  if @is_cave_open(ground) { :dry } else { :sealed }
}

pub fn Treasure.is_cave_open(self, ground: Ground) -> Bool {
  claim result == has_gap(@cave(), ground)

  @cave().spots().any(spot => {
    spot.neighbors().any(wall => not @cave().covers(wall) and not ground.at(wall).is_rock())
  })
}
