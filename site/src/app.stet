import browser
import icons { Icon }
import widgets/dialog
import widgets/toasts
import widgets/tooltips
import ./state/game
import ./state/sound
import ./state/voyage
import ./views/help { HelpButton }
import ./views/keys
import ./views/notebook { Notebook }
import ./views/planets { ExpeditionButton, Planets }
import ./views/share { ShareButton }
import ./views/stage { Stage }
import ./views/stray_clicks

view Page() {
  <div class="game dark" on.mount={stray_clicks.silence_echoes()} on.keydown={keys.press(event)}>
    <header class="bar">
      <h1>"The Drop That " <em>"Dissolves Everything"</em></h1>
      <ExpeditionButton/>
      <Planets/>
      <div class="tools"><MuteButton/><ShareButton/><HelpButton/></div>
    </header>
    <main>
      <Stage/>
      <Notebook/>
    </main>
    <dialog.ConfirmDialog/>
    <toasts.ToastList/>
    <tooltips.Tooltips/>
  </div>
}

// A planet opens at the top of the page, where it and the button that throws both show. An
// expedition can begin at the very planet where the last one stopped.
task start_at_top {
  run while not voyage.is_over
  restart on game.place, voyage.current?.number

  window.on_pageshow(event => if event.persisted { window.scroll_to(0, 0) })

  // After Back or a reload, the router first scrolls to where the page was left.
  _ = await Window.next_frame()
  window.scroll_to(0, 0)
}

view MuteButton() {
  live label = if sound.is_muted.value { "Turn the sound on" } else { "Turn the sound off" }

  <button class="ghost icon" aria-label={@label} data-tip={@label} on.click={sound.toggle()}>
    <Icon name={if sound.is_muted.value { icons.volume_x } else { icons.volume_2 }}/>
  </button>
}
