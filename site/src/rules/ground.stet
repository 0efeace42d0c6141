// What a planet is made of, and how groundwater spreads through it.
import ./grid { Spot, share_an_edge }

part proofs/ground

// `cost` is the units of solvent that dissolve a cell, and `drag` is how much that slows the drop.
pub table Cell | cost: Size | drag: Size {
  sky          | 0          | 0
  hollow       | 0          | 0
  water        | 0          | 0
  chalk        | 1          | 1
  clay         | 2          | 3
  iron         | 5          | 6
}

pub const rocks: List<Cell> = [:chalk, :clay, :iron]

pub fn Cell.is_rock(self) -> Bool {
  claim result == (@cost > 0)

  self is :chalk | :clay | :iron
}

// The grid runs this many cells each way from the center. Everything beyond it is sky.
pub const extent = 88
const side = 2 * extent + 1

type Cells = List<Cell> where it.size == side * side

pub type Ground {
  cells: Cells,
  // The only spots that water might reach next, which saves searching the whole planet for them.
  shore: List<Spot>,
}
  claim every spot: Spot {
    if borders_water(@cells, spot) { @shore.has(spot) }
  }

pub fn Ground.new(fill: fn(Spot) -> Cell) -> Ground {
  cells: Cells = List.filled_by(side * side, index => fill(spot_of(index)))
  var shore = List<Spot>()
  for index, cell in cells {
    invariant every spot: Spot {
      if cell_at(cells, spot) == :hollow and index_of(spot) < index { shore.has(spot) }
    }

    if cell == :hollow { shore.push(spot_of(index)) }
  }

  Ground { cells, shore }
}

// A ground is saved as its runs of like cells, row by row. A run is written as its length, and then
// one more digit for the cell's place in the table.
pub Ground is StandIn {
  fn stand_in(self) -> List<Size> {
    var runs = List<Size>()
    for index, cell in @cells {
      if index == 0 or cell != @cells[index - 1] { runs.push(Int(cell)) }
      runs[runs.size - 1] += 10
    }

    runs
  }

  fn from_stand_in(take runs: List<Size>) -> Ground? {
    var cells = List<Cell>()
    for run in runs {
      if run / 10 > side * side - cells.size { return none }
      cells.grow_by(run / 10, try Cell.all.get(run % 10))
    }

    if cells.size < side * side { return none }
    Ground(spot => cells[index_of(spot)])
  }
}

fn is_on_grid(spot: Spot) -> Bool { -extent <= spot.x <= extent and -extent <= spot.y <= extent }
fn index_of(spot: Spot) -> Int { (spot.y + extent) * side + spot.x + extent }
fn spot_of(index: Int) -> Spot { Spot { x: index % side - extent, y: index / side - extent } }

fn cell_at(cells: Cells, spot: Spot) -> Cell {
  if is_on_grid(spot) { cells[index_of(spot)] } else { :sky }
}

pub fn Ground.at(self, spot: Spot) -> Cell { cell_at(@cells, spot) }

pub fn Ground.is_at_surface(self, spot: Spot) -> Bool {
  spot.neighbors().any(other => @at(other) == :sky)
}

pub fn Ground.count(self, kind: Cell) -> Size { @cells.count(cell => cell == kind) }

pub fn Ground.differences_from(self, other: Ground) -> List<Spot> {
  claim every spot: Spot { result.has(spot) == (@at(spot) != other.at(spot)) }

  var spots = List<Spot>()
  for index, cell in @cells {
    if cell != other.cells[index] { spots.push(spot_of(index)) }
  }

  spots
}

// Turns one cell of rock into a hollow.
pub fn Ground.hollow_out(edit self, spot: Spot) {
  require @at(spot).is_rock()
  claim every other: Spot {
    @at(other) == if other == spot { :hollow } else { old @at(other) }
  }

  claim every kind: Cell {
    if kind.is_rock() {
      @count(kind) == old @count(kind) - if kind == old @at(spot) { 1 } else { 0 }
    }
  }

  @cells[index_of(spot)] = :hollow
  @shore.push(spot)
}

spec fn borders_water(cells: Cells, spot: Spot) -> Bool {
  cell_at(cells, spot) == :hollow and any other: Spot {
    share_an_edge(spot, other) and cell_at(cells, other) == :water
  }
}

pub spec fn is_about_to_flood(ground: Ground, spot: Spot) -> Bool {
  borders_water(ground.cells, spot)
}

// Whether nothing but rock and sky lies around some cells, so that water has no way in.
pub spec fn is_walled_off(pocket: [Spot], ground: Ground) -> Bool {
  every spot in pocket {
    every other: Spot {
      if share_an_edge(spot, other) {
        pocket.has(other) or ground.at(other) is not :hollow | :water
      }
    }
  }
}

pub spec fn is_dry(pocket: [Spot], ground: Ground) -> Bool {
  every spot in pocket { ground.at(spot) != :water }
}

// Rock can become a hollow, and a hollow can flood. Nothing goes back, and the sky never changes.
pub spec fn only_opens_and_floods(before: Ground, after: Ground) -> Bool {
  every spot: Spot {
    after.at(spot) == before.at(spot)
      or (before.at(spot) is not :sky | :water and after.at(spot) is :hollow | :water)
  }
}

// Water never comes from nowhere: any dry part of the planet that's still walled off is still dry.
pub spec fn keeps_pockets_dry(before: Ground, after: Ground) -> Bool {
  every pocket: List<Spot> {
    if is_dry(pocket, before) and is_walled_off(pocket, after) { is_dry(pocket, after) }
  }
}

pub spec fn differ_only_in_water(a: Ground, b: Ground) -> Bool {
  every spot: Spot {
    a.at(spot) == b.at(spot) or (a.at(spot) is :hollow | :water and b.at(spot) is :hollow | :water)
  }
}

// Water spreads by one cell, into each hollow that's beside it. Returns whether any was.
pub fn Ground.seep(edit self) -> Bool {
  claim every spot: Spot {
    @at(spot) == if is_about_to_flood(old self, spot) { :water } else { old @at(spot) }
  }

  claim every kind: Cell {
    if kind.is_rock() { @count(kind) == old @count(kind) }
  }

  claim not result == every spot: Spot { not is_about_to_flood(old self, spot) }
  claim if result { @count(:hollow) < old @count(:hollow) }

  flooding = @shore.filter(spot => @at(spot) == :hollow and @has_water_beside(spot))
  @shore = flood(edit @cells, flooding)
  not flooding.is_empty()
}

// Fills some hollows with water, and returns the spots beside them.
fn flood(edit cells: Cells, hollows: [Spot]) -> List<Spot> {
  proved require every spot in hollows { cell_at(cells, spot) == :hollow }
  claim every spot: Spot {
    cell_at(cells, spot) == if hollows.has(spot) { :water } else { cell_at(old cells, spot) }
  }

  claim every kind: Cell {
    if kind.is_rock() {
      cells.count(cell => cell == kind) == (old cells).count(cell => cell == kind)
    }
  }

  claim hollows.is_empty()
    or cells.count(cell => cell == :hollow) < (old cells).count(cell => cell == :hollow)

  claim every spot in hollows {
    every other: Spot {
      if share_an_edge(spot, other) { result.has(other) }
    }
  }

  var beside = List<Spot>()
  for done, hollow in hollows {
    invariant if done == 0 {
      cells == old cells
    } else {
      cells.count(cell => cell == :hollow) < (old cells).count(cell => cell == :hollow)
    }

    // A hollow may be listed twice, and its neighbors would then multiply with each seep.
    if cell_at(cells, hollow) == :water { continue }
    cells[index_of(hollow)] = :water
    beside.extend(hollow.neighbors())
  }

  beside
}

fn Ground.has_water_beside(self, spot: Spot) -> Bool {
  claim result == any other: Spot { share_an_edge(spot, other) and @at(other) == :water }

  spot.neighbors().any(other => @at(other) == :water)
}
