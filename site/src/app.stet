import browser
import ./paint/openings
import ./paint/pen { canvas_pixels, pen_for }
import ./paint/rock
import ./worlds/geology { Geology, Layer, Spring }

live ground = Geology {
  seed: 1,
  layers: [Layer { rock: :iron, radius: 20.0 }, Layer { rock: :clay, radius: 50.0 }],
  springs: [Spring { bearing: 0.0, span: 80.0, radius: 70.0 }],
  lumps: 0.6,
  veins: 0.4,
}.ground()

fn paint_rock(canvas: HTMLCanvasElement) {
  pen = pen_for(canvas) else return
  rock.paint(pen, @ground, 110)
}

fn paint_openings(canvas: HTMLCanvasElement) {
  pen = pen_for(canvas) else return
  openings.repaint(pen, openings.solid(), @ground)
}

view Page() {
  <main>
    <div class="stage" role="img" aria-label="The planet">
      <canvas width={canvas_pixels} height={canvas_pixels} on.mount={paint_rock(element)}></canvas>
      <canvas
        width={canvas_pixels}
        height={canvas_pixels}
        on.mount={paint_openings(element)}
      ></canvas>
    </div>
  </main>
}
