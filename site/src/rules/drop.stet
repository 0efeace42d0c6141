// The drop of solvent, and the account of where its units have gone.
import ./grid { Disc, Reach, Spot, are_close, is_inside }
import ./ground { Cell, Ground, differ_only_in_water }

part proofs/drop

pub type Units = Int where 0 <= it <= 30_000

// The drop's area follows its units, so it's this many for each step of reach.
const units_per_reach = 450

// Even the last of a drop is three cells wide.
pub fn reach_for(units: Units) -> Reach { 2 + units / units_per_reach }

pub proof fn fewer_units_never_reach_further(fewer: Units, more: Units) {
  claim if fewer <= more { reach_for(fewer) <= reach_for(more) }
}

// How many cells of each rock a drop has dissolved.
pub data Tally { chalk: Size = 0, clay: Size = 0, iron: Size = 0 }

pub fn Tally.of(self, cell: Cell) -> Size {
  match cell {
    :chalk => @chalk
    :clay => @clay
    :iron => @iron
    :sky | :hollow | :water => 0
  }
}

fn Tally.add(edit self, cell: Cell) {
  match cell {
    :chalk => @chalk += 1
    :clay => @clay += 1
    :iron => @iron += 1
    :sky | :hollow | :water => {}
  }
}

pub type Drop {
  pub readonly spot: Spot,
  pub readonly units: Units,
  pub readonly starting_units: Units,
  pub readonly dissolved: Tally = Tally {},
  // The units that went without dissolving anything.
  pub readonly wasted: Size = 0,
}
  // Every unit is still in the drop, has paid for a cell, or was wasted.
  claim @starting_units
    == @units + @dissolved.chalk + 2 * @dissolved.clay + 5 * @dissolved.iron + @wasted

  // A drop never grows, so one that has vanished stays gone.
  claim every method {
    @units <= old @units and @starting_units == old @starting_units
  }

pub fn Drop.new(spot: Spot, units: Units) -> Drop { Drop { spot, units, starting_units: units } }

pub fn Drop.is_gone(self) -> Bool { @units == 0 }

// The claims on what the drop covers and touches all go by this.
pub fn Drop.disc(self) -> Disc {
  claim result.center == @spot and result.reach == reach_for(@units) and result.reach >= 2

  Disc { center: @spot, reach: reach_for(@units) }
}

// However fast it's going, the drop moves a cell at a time, so it can't jump over anything.
pub fn Drop.step_toward(edit self, goal: Spot) {
  claim are_close(old @spot, @spot)
  claim identical(self, Drop { ..old self, spot: @spot })

  @spot = @spot.step_toward(goal)
}

pub spec fn covers_rock(disc: Disc, ground: Ground) -> Bool {
  any spot: Spot { is_inside(spot, disc) and ground.at(spot).is_rock() }
}

// Either nothing was wasted, or the drop is gone and left a cell whole that it couldn't afford.
pub spec fn wastes_only_dregs(before: Drop, after: Drop, ground: Ground) -> Bool {
  dregs = after.wasted - before.wasted
  dregs == 0
    or (after.units == 0 and any spot: Spot {
      is_inside(spot, before.disc()) and 0 < dregs < ground.at(spot).cost
    })
}

// Dissolves the rock that the drop covers, for as long as its units last. Returns the drag of what
// was dissolved.
pub fn Drop.eat(edit self, edit ground: Ground) -> Int {
  claim @spot == old @spot

  // The cells that it paid for are just those that left the ground.
  claim every kind: Cell {
    if kind.is_rock() {
      ground.count(kind) + @dissolved.of(kind) == old ground.count(kind) + old @dissolved.of(kind)
    }
  }

  // Only rock under the drop changes, and it becomes hollow.
  claim every spot: Spot {
    ground.at(spot) == old ground.at(spot)
      or (is_inside(spot, old @disc())
        and (old ground.at(spot)).is_rock()
        and ground.at(spot) == :hollow)
  }

  // A drop that survives has cleared all that it covered.
  claim @is_gone() or every spot: Spot {
    if is_inside(spot, old @disc()) { not ground.at(spot).is_rock() }
  }

  // It loses units just when it finds rock, and wastes only a last few that couldn't buy a cell.
  claim (@units < old @units) == (old @units > 0 and covers_rock(old @disc(), old ground))
  claim wastes_only_dregs(old self, self, ground)

  var drag = 0
  spots = @disc().spots()
  for done, spot in spots {
    invariant every i in 0..done { not ground.at(spots[i]).is_rock() }
    invariant @units < old @units or ground == old ground

    cell = ground.at(spot)
    if not cell.is_rock() { continue }

    // A cell is dissolved whole or not at all, so one that's too dear uses up the drop and stays.
    if cell.cost > @units {
      @waste(@units)
      break
    }

    ground.hollow_out(spot)
    @units -= cell.cost
    @dissolved.add(cell)
    drag += cell.drag
  }

  drag
}

pub fn Drop.waste(edit self, units: Units) {
  claim @units == max(old @units - units, 0)
  claim @spot == old @spot and @dissolved == old @dissolved

  lost = min(units, @units)
  @units -= lost
  @wasted += lost
}
