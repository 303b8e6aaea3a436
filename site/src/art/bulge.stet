// How something on the back of the cloth looks from the front.
import browser
import ./floss { Floss }
import ./needle { Pen }
import ./point { Point, shape }

pub fn bus(pen: Pen, colour: Floss) {
  roof = shape([(-37, -8), (-36, -38), (-29, -46), (19, -46), (26, -28), (35, -24), (39, -8)])
  wheels = shape([(28, -7), (24, 2), (14, 2), (10, -7), (-12, -7), (-16, 2), (-26, 2), (-30, -7)])
  mound(pen, roof + wheels)
  blur(pen, shape([(-31, -26), (24, -26), (33, -11), (-31, -11)]), colour.css(0.62), 7.0)
  blur(pen, shape([(-29, -41), (18, -41), (19, -36), (-30, -36)]), colour.css(0.45), 6.0)
}

// The linen rises over this outline, lit from the top left, and puckers all round it.
fn mound(pen: Pen, outline: [Point]) {
  top = Point(0.0, -22.0)
  for corner in outline {
    crease = [corner.moved(-2.0, -2.0), top.toward(corner, 1.4), corner.moved(2.0, 2.0), top]
    blur(pen, crease, floss.bark.css(0.4), 2.5)
  }

  blur(pen, outline.map(corner => corner.moved(-5.0, -6.0)), "white", 9.0)
  blur(pen, outline.map(corner => corner.moved(4.0, 4.0)), floss.bark.darker(10).css(0.85), 10.0)
  blur(pen, outline, floss.linen.css(), 5.0)
  stretched_weave(pen, outline)
}

// Not every browser can blur a shape, but all can blur its shadow. So the shape is drawn far off
// the patch, and only its shadow falls here. Shadows are measured in the canvas's own pixels.
fn blur(pen: Pen, outline: [Point], style: Str, softness: F64) {
  (pixels, far_off) = (pen.get_transform().a, 500.0)
  pen.save()
  pen.shadow_color = style
  pen.shadow_blur = softness * pixels
  pen.shadow_offset_x = far_off * pixels
  pen.fill_style = "black"
  needle.trace_outline(pen, outline.map(corner => corner.moved(-far_off, 0.0)))
  pen.fill()
  pen.restore()
}

fn stretched_weave(pen: Pen, outline: [Point]) {
  pen.save()
  needle.trace_outline(pen, outline)
  pen.clip()
  pen.begin_path()
  for at in -40..=40 by 4 {
    pen.move_to(at, -50)
    pen.quadratic_curve_to(at * 3 / 2, -22, at, 6)
    pen.move_to(-42, at - 22)
    pen.quadratic_curve_to(0, at * 3 / 2 - 28, 42, at - 22)
  }

  pen.stroke_style = floss.bark.css(0.12)
  pen.line_width = 1.2
  pen.stroke()
  pen.restore()
}
