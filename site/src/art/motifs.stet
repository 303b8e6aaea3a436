// The small ornaments of the sampler.
import ./floss { Floss }
import ./needle { Pen, Strand }
import ./point { Point, oval, shape }

pub fn fir(pen: Pen, foot: Point, height: F64, colour: Floss) {
  top = foot.moved(0.0, -height)
  var boughs: List<Strand> = [(top, foot)]
  for down in 0..(height * 0.72).to_int_clamped() by 5 {
    fork = top.moved(0.0, F64(down))
    spread = 3.0 + F64(down) * 0.32
    for across in [-spread, spread] { boughs.push((fork, fork.moved(across, 4.0 + spread * 0.5))) }
  }

  needle.sew(pen, boughs, colour, 2.4)
}

pub fn flower(pen: Pen, centre: Point, radius: F64, colour: Floss) {
  needle.sew(pen, needle.rays(centre, 7, radius * 0.4, radius), colour, radius * 0.46)
  needle.french_knot(pen, centre, floss.gold, radius * 0.36)
}

pub fn vine(pen: Pen, from: Point, to: Point) {
  heading = (to.y - from.y).atan2(to.x - from.x)
  steps = (from.distance_to(to) / 96.0).round().to_int_clamped(1, 100) * 8
  stem = List.filled_by(steps + 1, i => {
    sway = 8.0 * F64(i * 45).to_radians().sin()
    from.toward(to, F64(i) / F64(steps)).along(heading + 90.0.to_radians(), sway)
  })

  needle.back_stitch(pen, stem, floss.pine, 2.2)
  for i, at in stem {
    if i % 4 == 2 {
      leaves =
        [-0.75, 0.75].map(turn => (at.along(heading + turn, 4.0), at.along(heading + turn, 12.0)))
      needle.sew(pen, leaves, floss.leaf, 5.0)
    }

    if i % 8 == 0 { flower(pen, at, 10.0, floss.rose) }
  }
}

pub fn sun(pen: Pen, centre: Point) {
  needle.sew(pen, needle.rays(centre, 18, 36.0, 54.0), floss.gold.darker(4), 2.6)
  needle.satin(pen, oval(centre, 28.0, 28.0), floss.gold.lighter(8), 0.6, width: 2.6)
}

pub fn cloud(pen: Pen, centre: Point) {
  for (x, y, size) in [
    (-8.0, -12.0, 20.0), (-34.0, 2.0, 14.0), (30.0, 1.0, 15.0), (0.0, 5.0, 14.0),
  ] {
    needle.satin(pen, oval(centre.moved(x, y), size * 1.6, size), floss.snow, x / 90.0, width: 2.6)
  }
}

// A goat with a coat of French knots, standing at the origin and facing right.
pub fn goat(pen: Pen) {
  for x in [-11, -6, 6, 11] {
    needle.back_stitch(pen, shape([(x, -14), (x * 2 / 3, 2)]), floss.bark, 2.6)
  }

  needle.back_stitch(pen, shape([(19, -39), (15, -48), (8, -50), (3, -45)]), floss.bark, 2.4)
  needle.back_stitch(pen, shape([(26, -30), (25, -21)]), floss.bark, 2.0)
  coat = shape([(-17, -27), (14, -28), (16, -32)])
    + List.filled_by(18, i => Point(F64(i % 6 * 5 - 13 + i / 6 % 2 * 2), F64(i / 6 * 5 - 24)))
  for curl in coat { needle.dot(pen, curl, 4.6, floss.bark.css(0.55)) }
  for curl in coat { needle.french_knot(pen, curl, floss.snow, 3.6) }
  needle.satin(
    pen,
    shape([(16, -38), (22, -40), (31, -32), (28, -29), (18, -31)]),
    floss.bark.lighter(30),
    0.5,
  )
  needle.french_knot(pen, Point(22.5, -36.0), floss.ink, 1.3)
}

pub fn tussock(pen: Pen) {
  needle.satin(
    pen,
    shape([(-26, 2), (26, 2), (12, 14), (-2, 24), (-16, 13)]),
    floss.stone.lighter(22),
    1.4,
  )
  needle.satin(pen, oval(Point(0.0, 2.0), 28.0, 4.0), floss.leaf, 1.2)
}
