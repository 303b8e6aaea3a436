// How something on the back of the cloth looks from the front.
import browser
import math { tau }
import ./floss { Floss }
import ./needle { Pen }
import ./point { Point, oval, shape }

pub fn bus(pen: Pen, colour: Floss) {
  roof = shape([(-37, -8), (-36, -38), (-29, -46), (19, -46), (26, -28), (35, -24), (39, -8)])
  wheels = shape([(28, -7), (24, 2), (14, 2), (10, -7), (-12, -7), (-16, 2), (-26, 2), (-30, -7)])
  mound(pen, roof + wheels)
  blur(pen, shape([(-32, -26), (24, -26), (34, -21), (35, -10), (-33, -10)]), colour.css(0.44), 4.0)
  blur(pen, shape([(-28, -43), (18, -43), (20, -38), (-32, -38)]), colour.css(0.36), 4.0)
  for x in [-21.0, 19.0] {
    blur(pen, oval(Point(x, -6.0), 6.0, 6.0), floss.ink.css(0.35), 3.0)
  }
}

pub fn knot(pen: Pen) {
  centre = Point(0.0, -18.0)
  mound(pen, List.filled_by(11, i => centre.along(F64(i) * tau / 11.0, 22.0 + F64(i % 2 * 4))))
  tangle = List.filled_by(121, i => {
    turn = F64(i) * tau / 120.0
    centre.along(turn + 0.4, 8.0).along(-4.0 * turn, 10.0).along(2.0 * turn, 2.0)
  })

  ends = shape([(-26, 2), (-15, 1), (-8, -5), (0, -14), (8, -5), (15, 2), (26, 1)])
  for line in [tangle, ends] {
    needle.stroke(pen, needle.divided(line, 9.0, 1.0), floss.plum.css(0.2), 7.0)
    needle.stroke(pen, needle.divided(line, 9.0, 1.0), floss.plum.css(0.55), 3.0)
  }
}

// The linen rises over this outline, lit from above, and puckers all round it.
fn mound(pen: Pen, outline: [Point]) {
  top = Point(0.0, -22.0)
  for corner in outline {
    crease = [corner.moved(-2.0, -2.0), top.toward(corner, 1.4), corner.moved(2.0, 2.0), top]
    blur(pen, crease, floss.bark.css(0.3), 1.5)
  }

  blur(pen, outline.map(corner => top.toward(corner, 1.16)), floss.bark.css(0.45), 9.0)
  blur(pen, outline.map(corner => corner.moved(0.0, 4.5)), floss.bark.darker(12).css(0.8), 5.0)
  blur(pen, outline.map(corner => corner.moved(0.0, -2.5)), "white", 3.0)
  blur(pen, outline, floss.linen.css(), 3.0)
  stretched_weave(pen, outline)
}

// Not every browser can blur a shape, but all can blur its shadow. So the shape is drawn far off
// the patch, and only its shadow falls here. Shadows are measured in the canvas's own pixels.
fn blur(pen: Pen, outline: [Point], style: Str, softness: F64) {
  (pixels, far_off) = (pen.get_transform().a, 500.0)
  pen.save()
  pen.shadow_color = style
  pen.shadow_blur = softness * pixels
  pen.shadow_offset_x = far_off * pixels
  pen.fill_style = "black"
  needle.trace_outline(pen, outline.map(corner => corner.moved(-far_off, 0.0)))
  pen.fill()
  pen.restore()
}

fn stretched_weave(pen: Pen, outline: [Point]) {
  pen.save()
  needle.trace_outline(pen, outline)
  pen.clip()
  pen.begin_path()
  for at in -40..=40 by 4 {
    pen.move_to(at, -50)
    pen.quadratic_curve_to(at * 3 / 2, -22, at, 6)
    pen.move_to(-42, at - 22)
    pen.quadratic_curve_to(0, at * 3 / 2 - 28, 42, at - 22)
  }

  pen.stroke_style = floss.bark.css(0.12)
  pen.line_width = 1.2
  pen.stroke()
  pen.restore()
}
