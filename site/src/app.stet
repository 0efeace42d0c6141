import ./views/controls { Controls }
import ./views/stage { Stage }

view Page() {
  <div class="game dark">
    <main>
      <Stage/>
      <div class="notebook"><Controls/></div>
    </main>
  </div>
}
