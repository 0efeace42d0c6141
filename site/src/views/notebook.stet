// The chemist's notes on the planet, its treasures and her drop.
import ../paint/art
import ../rules/drop { Drop }
import ../rules/flight { nearest_spot }
import ../rules/grid
import ../rules/ground { rocks }
import ../rules/treasure { Kind, Treasure }
import ../state/game
import ./controls { Controls }
import ./wording { Remark }

pub view Notebook() {
  live status = if game.playback is some(playback) {
    wording.about_dig(playback.dig)
  } else {
    wording.while_aiming(game.level.recipe.solution, game.hints)
  }

  <div class="notebook">
    <hgroup>
      <h2>{game.level.recipe.name}</h2>
      <p>{game.level.recipe.blurb}</p>
    </hgroup>
    <Treasures/>
    <Ledger/>
    <section class="throwing" aria-label="The throw">
      <p role="status" class.verdict={game.phase == :over}>{@status}</p>
      <Controls/>
    </section>
  </div>
}

live remarks: List<(Treasure, Remark)> = if game.playback is some(playback) {
  playback.dig.treasures.map(treasure => (treasure, wording.about_fate(treasure.fate)))
} else {
  game.forecast.outlooks.map(((treasure, outlook)) => (treasure, wording.about_outlook(outlook)))
}

view Treasures() {
  <ul class="treasures" aria-label="Treasures">
    for index, (treasure, remark) in @remarks key index {
      <li>
        <Jewel kind={treasure.kind}/>
        <span class="name">
          "{wording.name_of(treasure, game.level.planet.treasures)} "
          <small>"{grid.width(treasure.kind.reach)} wide"</small>
        </span>
        <span class="remark tone-{remark.tone.name}">{remark.text}</span>
      </li>
    }
  </ul>
}

view Jewel(kind: Kind) {
  <svg class="jewel" viewBox="-11 -11 22 22" aria-hidden="true">
    for index, shape in art.treasure(kind) key index { <path d={shape.path} fill={shape.color}/> }
  </svg>
}

// Where the drop's units have gone, as a bar and in figures.
view Ledger() {
  live drop =
    game.playback?.dig.drop else Drop(nearest_spot(game.throw.hand()), game.level.planet.units)

  fn percent(units: Int) -> F64 { 100.0 * F64(units) / F64(max(@drop.starting_units, 1)) }

  <section class="ledger" aria-label="The drop">
    <p>
      <strong>{@drop.units.with_noun("unit", "units")}</strong>
      <span class="muted">
        if not @drop.is_gone() {
          "{grid.width(@drop.disc().reach)} cells wide"
        } else if @drop.wasted > 0 {
          "{@drop.wasted.with_commas()} wasted"
        } else {
          "none wasted"
        }
      </span>
    </p>
    <div class="gauge" aria-hidden="true">
      <span class="solvent" style.width="{percent(@drop.units)}%"></span>
      for rock in rocks {
        <span
          class="rock-{rock.name}"
          style.width="{percent(@drop.dissolved.of(rock) * rock.cost)}%"
        ></span>
      }
    </div>
    <dl>
      for rock in rocks {
        <div>
          <dt><span class="swatch rock-{rock.name}"></span>"{rock.name} costs {rock.cost}"</dt>
          <dd>{@drop.dissolved.of(rock).with_noun("cell", "cells")}</dd>
        </div>
      }
    </dl>
  </section>
}
