// One throw at one planet, from the chemist's hand to the last treasure.
import ./drop { Drop, Tally, Units, covers_rock, wastes_only_dregs }
import ./flight { Flight, Throw, Vector, nearest_spot }
import ./grid { Reach, Spot, are_close, is_inside, share_a_cell, share_an_edge }
import ./ground {
  Cell, Ground, differ_only_in_water, is_about_to_flood, keeps_pockets_dry, only_opens_and_floods,
}
import ./passage { has_room }
import ./treasure { Treasure, is_fair, place_of, steps_left }

part proofs/dig

pub const ticks_per_second = 300

// A drop that finds no rock for this many ticks starts to boil away, or it could swing for ever.
const patience = 2 * ticks_per_second
const units_boiled_per_tick = 25

pub data Planet { ground: Ground, treasures: List<Treasure>, units: Units, spin: F64 }

pub type Phase = falling | flooding | rising | over

// Where the drop was at one tick, and how large.
pub data Mark { position: Vector, reach: Reach }

pub type Dig {
  pub readonly ground: Ground,
  pub readonly drop: Drop,
  pub readonly treasures: List<Treasure>,
  pub readonly phase: Phase,
  pub readonly flight: Flight,
  pub readonly trail: List<Mark> = [],
  pub readonly idle_ticks: Int where 0 <= it <= patience = 0,
  ticks: Int = 0,
}
  // The drop falls for just as long as it has units.
  claim (@phase == :falling) == (@drop.units > 0)

  // A treasure rises only along a flooded passage that fits it, and is stranded only if there's
  // none.
  claim every treasure in @treasures { is_fair(treasure, @ground) }

  // The treasures wait for the water to settle, and in the end each one's fate is decided.
  claim every treasure in @treasures { suits_phase(treasure, @phase) }
  claim if @phase is :rising | :over {
    every spot: Spot { not is_about_to_flood(@ground, spot) }
  }

  // No rock leaves the ground unless the drop pays for it.
  claim every method {
    every kind: Cell {
      if kind.is_rock() {
        @ground.count(kind) + @drop.dissolved.of(kind)
          == old @ground.count(kind) + old @drop.dissolved.of(kind)
      }
    }
  }

  // Water spreads only from water, and never drains away.
  claim every method { only_opens_and_floods(old @ground, @ground) }
  claim every method { keeps_pockets_dry(old @ground, @ground) }

  // Nothing but `fall` moves the drop on, so a dig can't stray from the course that its throw set.
  claim every method except [fall] { stays_on_course(old self, self) }

  // No treasure is added or taken away, and a lost one is lost for good.
  claim every method {
    @treasures.size == old @treasures.size and every i, before in old @treasures {
      @treasures[i].kind == before.kind
        and @treasures[i].home == before.home
        and if before.fate == :lost { @treasures[i].fate == :lost }
    }
  }

  // A treasure that has come up stays up.
  claim every method {
    every i, before in old @treasures {
      if before.fate is :recovered(_) { @treasures[i] == before }
    }
  }

  // The drop is never topped up, and once it has gone, no more treasures are lost.
  claim every method {
    @drop.units <= old @drop.units and @drop.starting_units == old @drop.starting_units
  }
  claim every method {
    every i, before in old @treasures {
      if old @drop.units == 0 and @treasures[i].fate == :lost { before.fate == :lost }
    }
  }

spec fn suits_phase(treasure: Treasure, phase: Phase) -> Bool {
  match treasure.fate {
    :buried => phase is :falling | :flooding
    :rising(_, _) => phase == :rising
    :recovered(_) | :stranded(_) => phase is :rising | :over
    :lost => true
  }
}

// In one tick, a falling drop goes a cell at most, and dissolves only rock that it covers. If it
// survives, it has dissolved all of that.
spec fn digs_fairly(before: Dig, after: Dig) -> Bool {
  are_close(before.drop.spot, after.drop.spot) and every spot: Spot {
    if is_inside(spot, before.drop.disc()) {
      after.drop.units == 0 or not after.ground.at(spot).is_rock()
    } else {
      not before.ground.at(spot).is_rock() or after.ground.at(spot) == before.ground.at(spot)
    }
  }
}

// What one tick may cost a falling drop. The numbers are written out, so that a slip in a constant
// can't change the rule along with the code.
spec fn spends_fairly(before: Dig, after: Dig) -> Bool {
  if covers_rock(before.drop.disc(), before.ground) {
    // Any rock at all starts the two seconds again.
    after.idle_ticks == 0 and wastes_only_dregs(before.drop, after.drop, after.ground)
  } else if before.idle_ticks < 600 {
    after.idle_ticks == before.idle_ticks + 1 and after.drop.units == before.drop.units
  } else {
    after.idle_ticks == 600 and after.drop.units == max(before.drop.units - 25, 0)
  }
}

pub fn Dig.new(planet: Planet, throw: Throw) -> Dig {
  claim result.ground == planet.ground and result.drop.units == planet.units
  claim result.drop.dissolved == Tally {} and result.drop.wasted == 0 and result.idle_ticks == 0
  claim result.treasures.size == planet.treasures.size and every i, treasure in planet.treasures {
    result.treasures[i] == Treasure { kind: treasure.kind, home: treasure.home, fate: :buried }
  }

  Dig {
    ground: planet.ground,
    drop: Drop(nearest_spot(throw.hand()), planet.units),
    treasures: planet.treasures.map(treasure => Treasure { ..treasure, fate: :buried }),
    phase: if planet.units > 0 { :falling } else { :flooding },
    flight: Flight(throw, planet.spin),
  }
}

// Moves on by one tick. The water trickles after the drop, and then rushes once it has gone.
pub fn Dig.advance(edit self) {
  // A treasure is lost if the drop touches it, and in no other way.
  claim every i, before in old @treasures {
    (@treasures[i].fate == :lost)
      == (before.fate == :lost
        or (old @drop.units > 0 and share_a_cell(before.disc(), old @drop.disc())))
  }

  // No treasure ever jumps, or moves into rock or a dry tunnel.
  claim every i, before in old @treasures {
    place_of(@treasures[i]) == place_of(before)
      or (share_an_edge(place_of(before), place_of(@treasures[i]))
        and has_room(@ground, before.disc(), place_of(@treasures[i])))
  }

  // In one tick, water spreads only into hollows that share an edge with it.
  claim every spot: Spot {
    if @ground.at(spot) == :water {
      old @ground.at(spot) == :water or is_about_to_flood(old @ground, spot)
    }
  }

  claim if old @phase == :falling {
    digs_fairly(old self, self) and spends_fairly(old self, self)
  } else {
    @drop == old @drop and differ_only_in_water(old @ground, @ground)
  }

  @ticks += 1
  match @phase {
    :falling => {
      if @ticks % 14 == 0 { _ = @ground.seep() }

      // The seep changed only water, so this is a tick that the dig could have taken without it.
      spec twin = self
      prove have_fallen_alike(old self, twin)
      @fall()
      prove fallen(twin) is some(next) and identical(next, self)
    }
    :flooding => if @ticks % 3 == 0 { @flood() }
    :rising => if @ticks % 6 == 0 { @float() }
    :over => {}
  }
}

// One tick of the drop's fall. Water doesn't affect it, so a forecast needs nothing else.
pub fn Dig.fall(edit self) {
  proved require @phase == :falling
  claim every i, before in old @treasures {
    (@treasures[i].fate == :lost)
      == (before.fate == :lost or share_a_cell(before.disc(), old @drop.disc()))
  }

  claim digs_fairly(old self, self) and spends_fairly(old self, self)

  // It moves no water, and changes only the ground that the drop covers.
  claim every spot: Spot {
    @ground.at(spot) == old @ground.at(spot)
      or (is_inside(spot, old @drop.disc()) and @ground.at(spot) == :hollow)
  }

  // Each tick brings the drop nearer to its end.
  claim @drop.units < old @drop.units
    or (@drop.units == old @drop.units and @idle_ticks > old @idle_ticks)

  disc = @drop.disc()
  @trail.push(Mark { position: @flight.position, reach: disc.reach })
  @treasures = @treasures.map(treasure => treasure.after_meeting(disc))

  units_before = @drop.units
  drag = @drop.eat(edit @ground)
  if @drop.units < units_before {
    @idle_ticks = 0
  } else if @idle_ticks < patience {
    @idle_ticks += 1
  } else {
    @drop.waste(units_boiled_per_tick)
  }

  if @drop.is_gone() {
    @phase = :flooding
  } else {
    @flight.advance(drag, grid.width(disc.reach))
    @drop.step_toward(nearest_spot(@flight.position))
  }
}

// However it's thrown, the drop vanishes in the end.
pub fn Dig.finish_falling(edit self) {
  claim terminates
  claim @drop.units == 0

  while @phase == :falling {
    decreases (@drop.units, patience - @idle_ticks)

    @fall()
  }
}

// Skips to the end, which is the same as `advance` would come to. Every dig has one, since hollows
// and the steps of a passage both run out.
pub fn Dig.finish(edit self) {
  claim terminates
  claim @phase == :over

  @finish_falling()
  while @phase == :flooding {
    decreases (Int(@phase == :flooding), @ground.count(:hollow))

    @flood()
  }

  while @phase == :rising {
    decreases (Int(@phase == :rising), @treasures.sum(steps_left))

    @float()
  }
}

// The player may skip at any tick, or never, and the dig comes to the same end. Nothing calls this:
// its claim is the proof.
pub fn skipping_ends_as_watching_does(
  planet: Planet,
  throw: Throw,
  ticks: Size,
) -> ProofOnly<Bool> {
  claim result

  start = Dig(planet, throw)
  var watched = copy start, skipped = copy start
  while watched.phase != :over {
    invariant descends_from(start, watched)

    watched.advance()
  }

  for _ in 0..ticks { skipped.advance() }

  skipped.finish()
  proof ends_only_one_way(start, watched, skipped)
  proof_only(have_ended_alike(watched, skipped))
}

// The ledger, the path, every cell, and what became of each treasure are the same.
spec fn have_ended_alike(a: Dig, b: Dig) -> Bool {
  a.drop == b.drop
    and identical(a.trail, b.trail)
    and every spot: Spot { a.ground.at(spot) == b.ground.at(spot) }
    and a.treasures.size == b.treasures.size
    and every i, treasure in a.treasures {
      if treasure.fate is :recovered(_) {
        b.treasures[i].fate is :recovered(_)
      } else {
        b.treasures[i].fate == treasure.fate
      }
    }
}

fn Dig.flood(edit self) {
  proved require @phase == :flooding

  if @ground.seep() { return }
  @treasures = @treasures.map(treasure => treasure.after_flood(@ground))
  @phase = :rising
}

fn Dig.float(edit self) {
  proved require @phase == :rising
  claim @phase == :over or @treasures.sum(steps_left) < old @treasures.sum(steps_left)

  @treasures = @treasures.map(treasure => treasure.after_rising())
  if not @treasures.any(treasure => treasure.fate is :rising(_, _)) { @phase = :over }
}

pub fn Dig.is_boiling(self) -> Bool { @phase == :falling and @idle_ticks == patience }

pub fn Dig.recovered_count(self) -> Size {
  @treasures.count(treasure => treasure.fate is :recovered(_))
}
