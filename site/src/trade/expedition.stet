// A purse, and the five planets that it pays for.
import fields
import json { Json }
import ../rules/flight { first_throw }
import ../rules/shots { DropSize, Shot, size_step, smallest_drop }
import ../worlds/atlas { PlanetNumber }
import ./mine { Mine, keeps_outcome, price_of, undoes_nothing, units_per_coin }

pub const planets_visited = 5
pub const starting_purse = 200
const first_size = 5000

// Every planet on the way is an uncharted one.
pub const first_number = 9
pub const last_number = atlas.last_number - planets_visited + 1
pub type ExpeditionNumber = Int where first_number <= it <= last_number

pub fn random_number() -> ExpeditionNumber {
  first_number + Random.below(last_number - first_number + 1)
}

// One planet's line in the summary.
pub data Account is Json { planet: Text, drops: Size, spending: Int, sales: Int }
pub Account is fields.Fields

fn account_of(mine: Mine) -> Account {
  Account {
    planet: mine.name,
    drops: mine.drops.size,
    spending: mine.spending(),
    sales: mine.sales(),
  }
}

// A drop and the mine as it found it, from which its dig can be shown again.
pub data LastDig is Json { mine: Mine, shot: Shot }

// `dug` lasts from a throw until the player aims again.
pub type Stage = aiming | dug | over
pub Stage is Json

pub type Expedition {
  pub readonly number: ExpeditionNumber,
  pub readonly left_behind: List<Account> where it.size < planets_visited,
  pub readonly mine: Mine,
  pub readonly purse: Int,
  pub readonly dials: Shot,
  pub readonly last_dig: LastDig?,
  pub readonly stage: Stage,
}
  // The purse is 200, less the drops thrown, plus the treasures sold, and is never negative.
  claim @purse
    == 200 + @left_behind.sum(it => it.sales - it.spending) + @mine.sales() - @mine.spending()
  claim @purse >= 0

  // While it goes on, the purse can pay for the drop on the dial.
  claim @stage == :over or price_of(@dials.size) <= @purse

  claim every method { goes_on_from(old self, self) }

pub Expedition is Json

// Nothing is undone: the player is at the same planet with all that was done there, or has left it
// for good. Once it's over, nothing changes.
pub spec fn goes_on_from(before: Expedition, after: Expedition) -> Bool {
  after.number == before.number
    and after.left_behind.starts_with(before.left_behind)
    and (after.left_behind.size > before.left_behind.size
      or undoes_nothing(before.mine, after.mine))
    and if before.stage == :over { identical(after, before) }
}

pub fn Expedition.new(number: ExpeditionNumber) -> Expedition {
  claim result.number == number and result.left_behind.is_empty() and result.stage == :aiming
  claim result.purse == 200 and identical(result.mine, Mine(atlas.level(number)))

  Expedition {
    number,
    left_behind: [],
    mine: Mine(atlas.level(number)),
    purse: starting_purse,
    dials: Shot { throw: first_throw, size: first_size },
    last_dig: none,
    stage: :aiming,
  }
}

pub fn Expedition.planet_number(self) -> PlanetNumber { @number + @left_behind.size }
pub fn Expedition.accounts(self) -> List<Account> { @left_behind + [account_of(@mine)] }

pub fn Expedition.can_buy(self) -> Bool {
  claim result == (@stage != :over and any lot in @mine.lots { lot.standing == :buried })

  @stage != :over and @mine.has_treasure()
}

// The size that's wanted, or else the largest that the purse can pay for.
fn affordable(wanted: DropSize, purse: Int) -> DropSize {
  proved require purse >= 10
  claim result <= wanted and price_of(result) <= purse
  claim result == wanted or result + 500 > 100 * purse

  min(wanted, purse * units_per_coin / size_step * size_step)
}

pub fn Expedition.aim(edit self, shot: Shot) {
  claim identical(self, Expedition { ..old self, dials: @dials, stage: @stage })
  claim (@stage == :over) == (old @stage == :over)

  if not @can_buy() { return }
  @dials = Shot { ..shot, size: affordable(shot.size, @purse) }
  @stage = :aiming
}

// Buys the drop on the dials. Its whole dig is settled at once, so nothing can take it back.
pub fn Expedition.throw(edit self) {
  claim @left_behind == old @left_behind
  claim if old @can_buy() {
    keeps_outcome(old @mine, old @dials, @mine) and (@stage == :over) == (@purse < 10)
  } else {
    identical(self, old self)
  }

  if not @can_buy() { return }
  sales_before = @mine.sales()
  @last_dig = LastDig { mine: @mine, shot: @dials }
  @mine.work(@dials)
  @purse += @mine.sales() - sales_before - price_of(@dials.size)
  if @purse < price_of(smallest_drop) {
    @stage = :over
  } else {
    @stage = :dug
    @dials.size = affordable(@dials.size, @purse)
  }
}

pub fn Expedition.fly_on(edit self) {
  claim @purse == old @purse
  claim if old @stage != :over and old @left_behind.size < 4 {
    @stage == :aiming
      and @left_behind == (old self).accounts()
      and identical(@mine, Mine(atlas.level((old self).planet_number() + 1)))
  } else {
    @stage == :over and @accounts() == (old self).accounts()
  }

  if @stage == :over { return }
  @last_dig = none
  if @left_behind.size + 1 == planets_visited {
    @stage = :over
    return
  }

  next = Mine(atlas.level(@planet_number() + 1))
  @left_behind.push(account_of(@mine))
  @mine = next
  @dials = Shot { throw: first_throw, size: affordable(first_size, @purse) }
  @stage = :aiming
}
