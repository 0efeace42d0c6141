import icons { Icon }
import widgets/dialog
import widgets/toasts
import widgets/tooltips
import ./state/sound
import ./views/echo
import ./views/help { HelpButton }
import ./views/keys
import ./views/notebook { Notebook }
import ./views/planets { ExpeditionButton, Planets }
import ./views/share { ShareButton }
import ./views/stage { Stage }

view Page() {
  <div class="game dark" on.mount={echo.silence_echoes()} on.keydown={keys.press(event)}>
    <header class="bar">
      <h1>"The Drop That " <em>"Dissolves Everything"</em></h1>
      <ExpeditionButton/>
      <Planets/>
      <div class="tools"><MuteButton/><ShareButton/><HelpButton/></div>
    </header>
    <main>
      <Stage/>
      <Notebook/>
    </main>
    <dialog.ConfirmDialog/>
    <toasts.ToastList/>
    <tooltips.Tooltips/>
  </div>
}

view MuteButton() {
  live label = if sound.is_muted.value { "Turn the sound on" } else { "Turn the sound off" }

  <button class="ghost icon" aria-label={@label} data-tip={@label} on.click={sound.toggle()}>
    <Icon name={if sound.is_muted.value { icons.volume_x } else { icons.volume_2 }}/>
  </button>
}
