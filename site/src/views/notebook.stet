// The chemist's notes on the planet, its treasures and her drop.
import ../paint/art
import ../rules/drop { Drop }
import ../rules/flight { nearest_spot }
import ../rules/grid
import ../rules/ground { rocks }
import ../rules/treasure { Kind, Treasure }
import ../state/free_play
import ../state/game
import ../state/voyage
import ../state/watch
import ../trade/mine { Lot }
import ./controls { Controls }
import ./purse { Purse }
import ./summary { Summary }
import ./wording { Remark }

pub view Notebook() {
  live status = if voyage.is_over and voyage.purse is some(purse) {
    wording.about_ending(purse)
  } else if watch.playback is some(playback) {
    if watch.phase == :over and voyage.current is some(expedition) {
      wording.about_sale(playback.dig, expedition.mine)
    } else {
      wording.about_dig(playback.dig)
    }
  } else {
    wording.while_aiming(game.level, free_play.hints_taken, game.shot.size)
  }

  <div class="notebook" class.expedition={not game.is_free_play}>
    <hgroup>
      <h2>{game.level.recipe.name}</h2>
      if game.is_free_play { <p>{game.level.recipe.blurb}</p> }
    </hgroup>
    <Purse/>
    <Treasures/>
    if not voyage.is_over { <Ledger/> }
    <section class="throwing" aria-label="The throw">
      <p role="status" class.verdict={watch.phase == :over or voyage.is_over}>{@status}</p>
      if voyage.is_over and voyage.current is some(expedition) {
        <Summary
          number={expedition.number}
          accounts={expedition.accounts()}
          purse={expedition.purse}
        />
      } else {
        <Controls/>
      }
    </section>
  </div>
}

live remarks: List<(Treasure, Remark)> = if watch.playback is some(playback) {
  playback.dig.treasures.map(treasure => (treasure, wording.about_fate(treasure.fate)))
} else if voyage.is_over {
  []
} else {
  game.forecast.outlooks.map(((treasure, outlook)) => (treasure, wording.about_outlook(outlook)))
}

fn remark_on(lot: Lot) -> Remark {
  for (treasure, remark) in @remarks {
    if treasure.home == lot.home and treasure.fate is not :recovered(_) { return remark }
  }

  wording.about_lot(lot)
}

view Treasures() {
  <ul class="treasures" aria-label="Treasures">
    if voyage.current is some(expedition) {
      for index, lot in expedition.mine.lots key index {
        <TreasureRow treasure={lot.treasure()} remark={remark_on(lot)} worth={lot.ware.worth}/>
      }
    } else {
      for index, (treasure, remark) in @remarks key index {
        <TreasureRow treasure={treasure} remark={remark}/>
      }
    }
  </ul>
}

view TreasureRow(treasure: Treasure, remark: Remark, worth: Int? = none) {
  <li>
    <Jewel kind={treasure.kind}/>
    <span class="name">
      "{wording.name_of(treasure, game.level.planet.treasures)} "
      <small>"{grid.width(treasure.kind.reach)} wide"</small>
      if worth is some(coins) { <span class="coins">{wording.coins(coins)}</span> }
    </span>
    <span class="remark tone-{remark.tone.name}">{remark.text}</span>
  </li>
}

view Jewel(kind: Kind) {
  <svg class="jewel" viewBox="-11 -11 22 22" aria-hidden="true">
    for index, shape in art.treasure(kind) key index { <path d={shape.path} fill={shape.color}/> }
  </svg>
}

// Where the drop's units have gone, as a bar and in figures.
view Ledger() {
  live drop = watch.playback?.dig.drop else Drop(nearest_spot(game.throw.hand()), game.planet.units)

  fn percent(units: Int) -> F64 { 100.0 * F64(units) / F64(max(@drop.starting_units, 1)) }

  <section class="ledger" aria-label="The drop">
    <p>
      <strong>{@drop.units.with_noun("unit", "units")}</strong>
      <span class="muted">
        if not @drop.is_gone() {
          "{grid.width(@drop.disc().reach)} cells wide"
        } else if @drop.wasted > 0 {
          "{@drop.wasted.with_commas()} wasted"
        } else {
          "none wasted"
        }
      </span>
    </p>
    <div class="gauge" aria-hidden="true">
      <span class="solvent" style.width="{percent(@drop.units)}%"></span>
      for rock in rocks {
        <span
          class="rock-{rock.name}"
          style.width="{percent(@drop.dissolved.of(rock) * rock.cost)}%"
        ></span>
      }
    </div>
    <dl>
      for rock in rocks {
        <div>
          <dt><span class="swatch rock-{rock.name}"></span>"{rock.name} costs {rock.cost}"</dt>
          <dd>{@drop.dissolved.of(rock).with_noun("cell", "cells")}</dd>
        </div>
      }
    </dl>
  </section>
}
