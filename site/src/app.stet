import ./state/game
import ./views/stage { Stage }

view Page() {
  <main>
    <Stage/>
    if game.playback is none {
      <button on.click={game.release()}>"Throw the drop"</button>
    } else if game.is_digging {
      <button on.click={game.skip()}>"Skip to the end"</button>
    } else {
      <button on.click={game.aim_again()}>"Throw again"</button>
    }
  </main>
}
