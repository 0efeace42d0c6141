// A planet that's being mined, one drop after another, and what its drops and treasures are worth.
import json { Json }
import ../rules/dig { Dig, Planet }
import ../rules/grid { Spot }
import ../rules/ground { Ground, only_opens_and_floods }
import ../rules/shots { DropSize, Shot }
import ../rules/treasure { Kind, Treasure }
import ../worlds/recipe { Level }

pub const units_per_coin = 100

pub fn price_of(size: DropSize) -> Size {
  claim result * 100 == size

  size / units_per_coin
}

// The kinds of treasure that uncharted planets have, and the coins that each fetches.
pub table Ware | kind: Kind | worth: Size {
  pearl        | :pearl     | 40
  ruby         | :ruby      | 60
  ammonite     | :ammonite  | 100
}

pub Ware is Json

pub type Standing = buried | lost | sold
pub Standing is Json

// One treasure, and what has become of it. A stranded one counts as buried.
pub data Lot is Json { ware: Ware, home: Spot, standing: Standing }

pub fn Lot.treasure(self) -> Treasure {
  claim result.kind == @ware.kind and result.home == @home

  Treasure { kind: @ware.kind, home: @home }
}

fn Lot.takings(self) -> Size {
  claim result == match (@standing, @ware.kind) {
    (:sold, :pearl) => 40
    (:sold, :ruby) => 60
    (:sold, :ammonite) => 100
    else => 0
  }

  if @standing == :sold { @ware.worth } else { 0 }
}

// This treasure's part in a dig, unless it had gone before that began.
pub fn Lot.in_dig(self, dig: Dig) -> Treasure? {
  claim if result is some(found) { dig.treasures.has(found) and found.home == @home }

  dig.treasures.first_where(treasure => treasure.home == @home)
}

fn Lot.after(self, dig: Dig) -> Lot {
  if @standing != :buried { return self }
  match @in_dig(dig)?.fate {
    some(:lost) => Lot { ..self, standing: :lost }
    some(:recovered(_)) => Lot { ..self, standing: :sold }
    else => self
  }
}

pub type Mine {
  pub readonly name: Text,
  pub readonly ground: Ground,
  spin: F64,
  pub readonly lots: List<Lot>,
  pub readonly drops: List<DropSize>,
}
  claim every method { undoes_nothing(old self, self) }

pub Mine is Json

// No rock returns, no water drains, no drop is forgotten, and a treasure that has gone stays gone.
pub spec fn undoes_nothing(before: Mine, after: Mine) -> Bool {
  only_opens_and_floods(before.ground, after.ground)
    and after.drops.starts_with(before.drops)
    and after.lots.size == before.lots.size
    and every i, lot in before.lots {
      after.lots[i].ware == lot.ware
        and after.lots[i].home == lot.home
        and (lot.standing == :buried or after.lots[i].standing == lot.standing)
    }
}

pub fn Mine.new(level: Level) -> Mine {
  claim result.ground == level.planet.ground and result.drops.is_empty()
  claim identical(result.spin, level.planet.spin)
  claim result.lots.size == level.planet.treasures.size and every i, lot in result.lots {
    lot.standing == :buried
      and lot.ware.kind == level.planet.treasures[i].kind
      and lot.home == level.planet.treasures[i].home
  }

  // A throw and a size start the very same dig here as in free play.
  claim every shot: Shot {
    identical(
      Dig(result.planet(shot.size), shot.throw),
      Dig(level.planet_for(shot.size), shot.throw),
    )
  }

  lots = level.planet.treasures.map(treasure => {
    ware = Ware.all.first_where(ware => ware.kind == treasure.kind)
      else panic("only charted planets have crowns")
    Lot { ware, home: treasure.home, standing: :buried }
  })

  Mine {
    name: level.recipe.name,
    ground: level.planet.ground,
    spin: level.planet.spin,
    lots,
    drops: [],
  }
}

pub fn Mine.spending(self) -> Int { @drops.sum(size => price_of(size)) }
pub fn Mine.sales(self) -> Int { @lots.sum(lot => lot.takings()) }
pub fn Mine.has_treasure(self) -> Bool { @lots.any(lot => lot.standing == :buried) }

// What the next drop meets. It's a planet like any other, so every rule of a dig holds for it.
pub fn Mine.planet(self, size: DropSize) -> Planet {
  claim result.ground == @ground and result.units == size and identical(result.spin, @spin)
  claim every treasure: Treasure {
    result.treasures.has(treasure)
      == any lot in @lots { lot.standing == :buried and lot.treasure() == treasure }
  }

  treasures = @lots.filter(lot => lot.standing == :buried).map(lot => lot.treasure())
  Planet { ground: @ground, treasures, units: size, spin: @spin }
}

pub fn Mine.played(self, shot: Shot) -> Dig {
  var dig = Dig(@planet(shot.size), shot.throw)
  dig.finish()
  dig
}

// The ground is as the dig left it. A treasure is sold just when the dig brings it up, and lost
// just when the dig loses it.
pub spec fn keeps_outcome(before: Mine, shot: Shot, after: Mine) -> Bool {
  end = before.played(shot)
  after.ground == end.ground
    and identical(after.spin, before.spin)
    and after.drops == before.drops + [shot.size]
    and every i, lot in before.lots {
      if lot.standing == :buried {
        lot.in_dig(end) is some(treasure)
          and (after.lots[i].standing == :sold) == (treasure.fate is :recovered(_))
          and (after.lots[i].standing == :lost) == (treasure.fate == :lost)
      }
    }
}

// Throws a drop, and keeps all that comes of it.
pub fn Mine.work(edit self, shot: Shot) {
  claim keeps_outcome(old self, shot, self)
  claim @spending() == old @spending() + price_of(shot.size) and @sales() >= old @sales()

  dig = @played(shot)
  @ground = dig.ground
  @lots = @lots.map(lot => lot.after(dig))
  @drops.push(shot.size)
}
