// What a planet is made of, and how groundwater spreads through it.
import ./grid { Spot, share_an_edge }

// `cost` is the units of solvent that dissolve a cell, and `drag` is how much that slows the drop.
pub table Cell | cost: Size | drag: Size {
  sky          | 0          | 0
  hollow       | 0          | 0
  water        | 0          | 0
  chalk        | 1          | 1
  clay         | 2          | 3
  iron         | 5          | 6
}

pub fn Cell.is_rock(self) -> Bool { self is :chalk | :clay | :iron }

// The grid runs this many cells each way from the center. Everything beyond it is sky.
pub const extent = 88
const side = 2 * extent + 1

pub type Ground { cells: List<Cell> }
  claim @cells.size == side * side

pub fn Ground.new(cell_at: fn(Spot) -> Cell) -> Ground {
  Ground { cells: List.filled_by(side * side, index => cell_at(spot_of(index))) }
}

fn is_on_grid(spot: Spot) -> Bool { -extent <= spot.x <= extent and -extent <= spot.y <= extent }
fn index_of(spot: Spot) -> Int { (spot.y + extent) * side + spot.x + extent }
fn spot_of(index: Int) -> Spot { Spot { x: index % side - extent, y: index / side - extent } }

pub fn Ground.at(self, spot: Spot) -> Cell {
  if is_on_grid(spot) { @cells[index_of(spot)] } else { :sky }
}

pub fn Ground.count(self, kind: Cell) -> Size { @cells.count(cell => cell == kind) }

pub fn Ground.differences_from(self, other: Ground) -> List<Spot> {
  var spots = List<Spot>()
  for index, cell in @cells {
    if cell != other.cells[index] { spots.push(spot_of(index)) }
  }

  spots
}

// Turns one cell of rock into a hollow.
pub fn Ground.hollow_out(edit self, spot: Spot) {
  require @at(spot).is_rock()
  claim every other: Spot {
    @at(other) == if other == spot { :hollow } else { old @at(other) }
  }

  claim every kind: Cell {
    if kind.is_rock() {
      @count(kind) == old @count(kind) - if kind == old @at(spot) { 1 } else { 0 }
    }
  }

  @cells[index_of(spot)] = :hollow
}

pub spec fn is_about_to_flood(ground: Ground, spot: Spot) -> Bool {
  ground.at(spot) == :hollow
    and any other: Spot { share_an_edge(spot, other) and ground.at(other) == :water }
}

// Water spreads by one cell, into each hollow that's beside it. Returns whether any was.
pub fn Ground.seep(edit self) -> Bool {
  claim every spot: Spot {
    @at(spot) == if is_about_to_flood(old self, spot) { :water } else { old @at(spot) }
  }

  claim every kind: Cell {
    if kind.is_rock() { @count(kind) == old @count(kind) }
  }

  claim not result == every spot: Spot { not is_about_to_flood(old self, spot) }

  var cells = copy @cells, has_spread = false
  for index, cell in @cells {
    invariant cells.size == @cells.size
    invariant every at in 0..cells.size {
      cells[at]
        == if at < index and is_about_to_flood(self, spot_of(at)) { :water } else { @cells[at] }
    }

    invariant every kind: Cell {
      if kind.is_rock() { cells.count(other => other == kind) == @count(kind) }
    }

    invariant has_spread == any at in 0..index { is_about_to_flood(self, spot_of(at)) }

    if cell == :hollow and @has_water_beside(spot_of(index)) {
      cells[index] = :water
      has_spread = true
    }
  }

  @cells = cells
  has_spread
}

fn Ground.has_water_beside(self, spot: Spot) -> Bool {
  claim result == any other: Spot { share_an_edge(spot, other) and @at(other) == :water }

  spot.neighbors().any(other => @at(other) == :water)
}
