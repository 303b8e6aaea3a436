// The embroidery stitches that everything on the cloth is made of.
import browser
import math
import ./floss { Floss }
import ./point { Point }

pub type Pen = CanvasRenderingContext2D

// One straight stitch, from where the needle comes up to where it goes down.
pub type Strand = (Point, Point)

const shadow = "rgb(50 30 15 / 0.28)"

// Thread looks round because it has a shadow below it and a gleam on top.
pub fn sew(pen: Pen, strands: [Strand], colour: Floss, width: F64) {
  stroke(pen, strands, shadow, width * 1.1, drop: width * 0.35)
  stroke(pen, strands, colour.css(), width)
  middles = strands.map(((from, to)) => (from.toward(to, 0.2), from.toward(to, 0.7)))
  stroke(pen, middles, colour.lighter(12).css(0.8), width * 0.4, drop: -width * 0.15)
}

pub fn stroke(pen: Pen, strands: [Strand], style: Str, width: F64, drop: F64 = 0.0) {
  pen.begin_path()
  for (from, to) in strands {
    pen.move_to(from.x + drop * 0.6, from.y + drop)
    pen.line_to(to.x + drop * 0.6, to.y + drop)
  }

  pen.line_cap = :round
  pen.stroke_style = style
  pen.line_width = width
  pen.stroke()
}

pub fn dot(pen: Pen, centre: Point, radius: F64, style: Str) {
  pen.begin_path()
  pen.arc(centre.x, centre.y, radius, 0, math.tau)
  pen.fill_style = style
  pen.fill()
}

pub fn trace_outline(pen: Pen, outline: [Point]) {
  pen.begin_path()
  for corner in outline { pen.line_to(corner.x, corner.y) }
  pen.close_path()
}

// Cuts a line into stitches of about this length, each of which covers a share of its part.
pub fn divided(line: [Point], length: F64, share: F64) -> List<Strand> {
  var strands = List<Strand>()
  for i in 1..line.size {
    (from, to) = (line[i - 1], line[i])
    count = (from.distance_to(to) / length).round().to_int_clamped(1)
    for n in 0..count {
      strands.push(
        (from.toward(to, F64(n) / F64(count)), from.toward(to, (F64(n) + share) / F64(count)))
      )
    }
  }

  strands
}

pub fn back_stitch(pen: Pen, line: [Point], colour: Floss, width: F64) {
  sew(pen, divided(line, width * 4.5, 0.78), colour, width)
}

pub fn running_stitch(pen: Pen, line: [Point], colour: Floss, width: F64) {
  sew(pen, divided(line, width * 6.0, 0.5), colour, width)
}

// The parallel strands that fill an outline, `gap` apart.
fn hatched(outline: [Point], angle: F64, gap: F64) -> List<Strand> {
  level = outline.map(corner => corner.turned(-angle))
  heights = level.map(corner => corner.y)
  top = heights.min() else return []
  bottom = heights.max() else return []
  var strands = List<Strand>(), y = top + gap / 2.0
  while y < bottom {
    for ends in crossings(level, y).chunks(2) {
      strands.push((Point(ends[0], y).turned(angle), Point(ends[1], y).turned(angle)))
    }

    y += gap
  }

  strands
}

// Where a level line crosses an outline, from left to right.
fn crossings(outline: [Point], y: F64) -> List<F64> {
  var found = List<F64>()
  for i, from in outline {
    to = outline[(i + 1) % outline.size]
    if (from.y <= y) != (to.y <= y) {
      found.push(from.toward(to, (y - from.y) / (to.y - from.y)).x)
    }
  }

  found.sorted()
}

// Neighbouring strands catch the light differently, which gives satin stitch its grain.
const grain = [0, 1, 0, 2, 1, 0, 2]

pub fn satin(pen: Pen, outline: [Point], colour: Floss, angle: F64, width: F64 = 2.0) {
  trace_outline(pen, outline)
  pen.fill_style = colour.darker(4).css()
  pen.fill()

  var batches = List.filled(3, List<Strand>())
  for i, strand in hatched(outline, angle, width * 1.1) {
    batches[grain[i % grain.size]].push(strand)
  }

  for i, batch in batches { sew(pen, batch, colour.darker(2 * i), width) }
}

pub fn french_knot(pen: Pen, centre: Point, colour: Floss, radius: F64) {
  dot(pen, centre.moved(radius * 0.2, radius * 0.35), radius * 1.1, shadow)
  dot(pen, centre, radius, colour.darker(7).css())
  dot(pen, centre.moved(-radius * 0.15, -radius * 0.2), radius * 0.7, colour.lighter(5).css())
  dot(pen, centre, radius * 0.22, colour.darker(16).css())
}

// Straight stitches that spread from a centre, as petals or rays do.
pub fn rays(centre: Point, count: Size, inner: F64, outer: F64) -> List<Strand> {
  List.filled_by(count, i => {
    angle = math.tau * F64(i) / F64(count)
    (centre.along(angle, inner), centre.along(angle, outer))
  })
}
