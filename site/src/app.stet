import browser
import ./art/cloth

fn show_cloth(canvas: HTMLCanvasElement) {
  pen = canvas.get_context("2d") else return
  cloth.embroidered(1.0).draw(pen)
}

view Page() {
  <main>
    <canvas
      width="1440"
      height="1960"
      role="img"
      aria-label="A mountain road"
      on.mount={show_cloth(element)}
    ></canvas>
  </main>
}
