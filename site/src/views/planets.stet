// The buttons that go somewhere: the row of planets, each with the player's best haul, Next planet,
// and the way to an expedition.
import icons { Icon }
import ../state/bests
import ../state/game
import ../state/navigation
import ../worlds/atlas { PlanetNumber }
import ../worlds/charted
import ../worlds/recipe { Recipe }
import ./focus
import ./stray_clicks

pub view ExpeditionButton() {
  fn set_out() {
    navigation.set_out()
    focus.pass_to_go()
  }

  <button class="set-out" aria-current={if not game.is_free_play { "true" }} on.click={set_out()}>
    <Icon name={icons.rocket}/>"Expedition"
  </button>
}

fn visit(planet: PlanetNumber) {
  navigation.visit(planet)
  focus.pass_to_go()
}

// This appears where Stop was.
pub view NextPlanetButton() {
  <button on.click={if not stray_clicks.is_too_soon { visit(atlas.after(game.number)) }}>
    "Next planet"
  </button>
}

pub view Planets() {
  <nav class="planets" aria-label="Planets">
    for index, recipe in charted.recipes key index { <Orb number={index + 1} recipe={recipe}/> }
    <button
      class="orb plain"
      style.--hue={235}
      aria-label="An uncharted planet"
      aria-current={if game.is_free_play and not atlas.is_charted(game.number) { "true" }}
      data-tip="An uncharted planet, new each time"
      on.click={visit(atlas.random_uncharted())}
    >
      <span><Icon name={icons.dices}/></span>
    </button>
  </nav>
}

// A ring round the planet fills up with the share of its treasures that have been recovered.
view Orb(number: PlanetNumber, recipe: Recipe) {
  live total = recipe.treasures.size
  live best = min(bests.on_planet(number), @total)
  live label = "{recipe.name}, best {@best} of {@total}"

  <button
    class="orb plain"
    class.perfect={@best == @total}
    style.--hue={recipe.hue}
    style.--share="{100 * @best / @total}%"
    aria-label={@label}
    aria-current={if game.number == number { "true" }}
    data-tip={@label}
    on.click={visit(number)}
  >
    <span>
      if @best == @total { <Icon name={icons.star}/> } else { "{number}" }
    </span>
  </button>
}
