import widgets/toasts
import widgets/tooltips
import ./views/help { HelpButton }
import ./views/keys
import ./views/notebook { Notebook }
import ./views/planets { Planets }
import ./views/share { ShareButton }
import ./views/stage { Stage }

view Page() {
  <div class="game dark" on.keydown={keys.press(event)}>
    <header class="bar">
      <h1>"The Drop That " <em>"Dissolves Everything"</em></h1>
      <Planets/>
      <div class="tools"><ShareButton/><HelpButton/></div>
    </header>
    <main>
      <Stage/>
      <Notebook/>
    </main>
    <toasts.ToastList/>
    <tooltips.Tooltips/>
  </div>
}
