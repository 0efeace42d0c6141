import ./views/notebook { Notebook }
import ./views/stage { Stage }

view Page() {
  <div class="game dark">
    <main>
      <Stage/>
      <Notebook/>
    </main>
  </div>
}
