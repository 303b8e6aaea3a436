// A patch is embroidered once, on a canvas of its own, and is then cheap to draw in every frame.
import browser
import ./needle { Pen }
import ./point { Point }

pub data Patch { canvas: HTMLCanvasElement, corner: Point, size: Point }

// `embroider` draws within the box that `corner` and `size` give. `detail` is the pixels to a unit.
pub fn Patch.new(corner: Point, size: Point, detail: F64, embroider: fn(Pen)) -> Patch {
  canvas = document.create_element("canvas")
  canvas.width = (size.x * detail).ceil()
  canvas.height = (size.y * detail).ceil()
  pen = canvas.get_context("2d") else panic("this browser can't draw on a canvas")
  pen.scale(detail, detail)
  pen.translate(-corner.x, -corner.y)
  embroider(pen)
  Patch { canvas, corner, size }
}

pub fn Patch.draw(self, pen: Pen, at: Point = Point(0.0, 0.0)) {
  pen.draw_image(@canvas, at.x + @corner.x, at.y + @corner.y, @size.x, @size.y)
}

// Draws with the origin moved to a point, and then puts the pen back as it was.
pub fn placed(pen: Pen, at: Point, draw: fn()) {
  pen.save()
  pen.translate(at.x, at.y)
  draw()
  pen.restore()
}
