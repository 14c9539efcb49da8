import browser
import ./picture/painter { paint }
import ./picture/scene { Scene }
import ./rules/menu { dishes }

fn draw(canvas: HTMLCanvasElement) {
  pen = canvas.get_context("2d") else return
  plate = dishes[0].puzzle.plate
  paint(pen, Scene { plate, party: plate.seats })
}

view Page() {
  <main>
    <canvas
      width="1050"
      height="1050"
      role="img"
      aria-label="The plate"
      on.mount={draw(element)}
    ></canvas>
  </main>
}
