// The story, the rules and the keys, in a dialog.
import icons { Icon }
import widgets/dialog
import widgets/shortcuts
import ./focus
import ./keys

pub view HelpButton() {
  var is_open = false

  fn close(event: PointerEvent) {
    @is_open = false
    await focus.after_closing_dialog(event)
  }

  <button
    class="ghost icon"
    aria-label="How to play"
    data-tip="How to play"
    on.click={@is_open = true}
  >
    <Icon name={icons.circle_question_mark}/>
  </button>
  if @is_open {
    <dialog.Dialog class="help" aria-label="How to play" on.close={@is_open = false}>
      <header>
        <h2>"How to play"</h2>
        <button class="ghost icon" aria-label="Close" on.click={await close(event)}>
          <Icon name={icons.x}/>
        </button>
      </header>
      <p>
        "A chemist has made a liquid that no bottle can hold, so she has taken up mining. In free play you have one drop to bring up as much treasure as you can, and you may start over as often as you like."
      </p>
      <Rules/>
      <Expeditions/>
      <div class="wide-only">
        <h3>"Keys"</h3>
        <shortcuts.Sheet commands={keys.commands}/>
      </div>
    </dialog.Dialog>
  }
}

view Rules() {
  <ol>
    <li>
      <strong>"Aim. "</strong>
      "Drag on the planet to aim, and in the sky to walk. The dots show only the start of the drop's path."
    </li>
    <li>
      <strong>"Choose a size. "</strong>
      "The Size dial, or Q and E, sets the drop's size, from 1,000 to 12,000 units. In free play any size is free, and each planet starts at its own. The third hint goes back to that if yours wouldn't win."
    </li>
    <li>
      <strong>"Mind the cost. "</strong>
      "Each cell that dissolves costs the drop whole units, so it shrinks, and at zero it vanishes. Chalk is cheapest and slows it least, and iron is dearest and slows it most. A drop boils away if it finds no rock for two seconds, even in the open sky."
    </li>
    <li>
      <strong>"Nick the caves. "</strong>
      "A treasure that the drop touches is lost. A green ring means that its cave will open and flood, and a dashed violet one “will open, no water so far”. An amber one means that there's only a crack so far, and a red cross that the drop will hit it. The rings look no further than the dots, so the drop may yet strike water, widen a crack or hit a treasure."
    </li>
    <li>
      <strong>"Strike water. "</strong>
      "Cut into a blue spring, and it floods your tunnels. When the water settles, each treasure floats up if a flooded passage that's wide enough joins it to the surface."
    </li>
  </ol>
}

view Expeditions() {
  <h3>"Expeditions"</h3>
  <ul>
    <li>
      <strong>"Buy drops. "</strong>
      "An expedition visits five planets, with no hints and a purse of 200 coins. On the Size dial, each 100 units cost a coin."
    </li>
    <li>
      <strong>"Sell treasure. "</strong>
      "It's sold as it surfaces: a pearl for 40 coins, a ruby for 60 and an ammonite for 100. Tunnels and water stay, so a later drop may free a stranded treasure, or hit it."
    </li>
    <li>
      <strong>"No second chances. "</strong>
      "A throw is final, and reloading or leaving only skips to its end. Fly on leaves a planet for good. The expedition ends after the fifth, or when a dig leaves you under 10 coins."
    </li>
    <li>
      <strong>"Come back to it. "</strong>
      "This browser keeps one expedition, which the Expedition button resumes, and your best final purse."
    </li>
  </ul>
}
