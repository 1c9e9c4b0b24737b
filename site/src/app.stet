import browser
import ./club/vale
import ./paint/ground

fn paint_ground(canvas: HTMLCanvasElement) {
  pen = canvas.get_context("2d") else return
  pen.scale(2, 2)
  ground.paint(pen, vale.survey())
}

view Page() {
  <main class="map">
    <canvas
      id="ground"
      width="2400"
      height="1600"
      aria-hidden="true"
      on.mount={paint_ground(element)}
    ></canvas>
  </main>
}
