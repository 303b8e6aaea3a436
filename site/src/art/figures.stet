// The things that take part in a race. Each stands at the origin, in the middle of the road.
import ./floss { Floss }
import ./needle { Pen }
import ./point { Point, oval, shape }

const upright = 1.5
const window_centres = [-25, -12, 1, 15]
const skin = Floss(24, 62, 74)

// The bus faces right, and has a needle for a bumper.
pub fn bus(pen: Pen, colour: Floss) {
  needle.satin(pen, box(-24, -54, -7, -44), floss.bark.lighter(12), 0.0)
  needle.satin(pen, box(-3, -51, 10, -44), floss.leaf, upright)
  cabin = shape([(-35, -24), (-35, -38), (-30, -44), (19, -44), (24, -39), (26, -24)])
  needle.satin(pen, cabin, floss.snow, upright)
  body = shape([(-35, -25), (27, -25), (34, -22), (36, -8), (-36, -8)])
  needle.satin(pen, body, colour, 1.2)
  for x in window_centres {
    needle.satin(pen, box(x - 4, -38, x + 5, -28), floss.sky, -0.8)
  }

  needle.back_stitch(pen, cabin, colour.darker(8), 3.2)
  needle.running_stitch(pen, shape([(-33, -20), (33, -20)]), floss.snow, 1.4)
  needle.sew(pen, [(Point(24.0, -9.0), Point(40.0, -9.0))], floss.stone.lighter(32), 2.6)
  needle.french_knot(pen, Point(34.0, -19.0), floss.gold.lighter(12), 3.2)
  for x in [-21.0, 19.0] { wheel(pen, Point(x, -6.0)) }
  head(pen, Point(16.0, -31.0), floss.ink)
}

// An unpicked bus leaves its needle holes behind, and a few ends of thread.
pub fn remains(pen: Pen, colour: Floss) {
  outline =
    shape([(-36, -8), (-35, -40), (-30, -44), (19, -44), (26, -25), (34, -22), (36, -8), (-36, -8)])
  for line in [outline, oval(Point(-21.0, -6.0), 7.0, 7.0), oval(Point(19.0, -6.0), 7.0, 7.0)] {
    for (hole, _) in needle.divided(line, 5.0, 1.0) {
      needle.dot(pen, hole, 1.1, floss.bark.css(0.7))
    }
  }

  for i, strand in needle.divided(outline, 17.0, 1.0) {
    bend = strand.0.along(F64(i) * 2.4, 7.0)
    needle.sew(pen, [(strand.0, bend), (bend, bend.along(F64(i) * 2.4 + 1.1, 6.0))], colour, 2.2)
  }
}

fn box(left: Int, top: Int, right: Int, bottom: Int) -> List<Point> {
  shape([(left, top), (right, top), (right, bottom), (left, bottom)])
}

fn wheel(pen: Pen, hub: Point) {
  needle.satin(pen, oval(hub, 7.0, 7.0), floss.ink, 0.7)
  needle.sew(pen, needle.rays(hub, 8, 1.0, 3.8), floss.snow, 1.2)
}

fn head(pen: Pen, centre: Point, hat: Floss) {
  needle.dot(pen, centre, 3.6, skin.css())
  needle.sew(pen, [(centre.moved(-2.5, -3.5), centre.moved(3.0, -3.5))], hat, 2.8)
}

// The windows fill up as the fares mount.
pub fn riders(pen: Pen, fares: Int) {
  for seat, x in window_centres[..3] {
    if fares > 2 * seat { head(pen, Point(F64(x), -31.0), floss.bark) }
  }
}

// A passenger waves from the verge. Those in gold wear a top hat, so that colour isn't the only
// clue.
pub fn passenger(pen: Pen, coat: Floss) {
  for x in [-2, 2] {
    needle.back_stitch(pen, shape([(x, -10), (x, -19)]), floss.ink, 2.2)
  }

  needle.back_stitch(pen, shape([(3, -30), (11, -41)]), coat.darker(6), 2.8)
  needle.satin(pen, shape([(-3, -32), (3, -32), (7, -17), (-7, -17)]), coat, upright)
  needle.french_knot(pen, Point(0.0, -37.0), skin, 4.6)
  needle.sew(pen, [(Point(-5.5, -41.0), Point(5.5, -41.0))], coat.darker(8), 2.4)
  needle.satin(pen, box(-3, if coat == floss.gold { -51 } else { -44 }, 3, -42), coat, upright)
}

// A heap of boulders, with more stones on their way down.
pub fn rockfall(pen: Pen) {
  for (x, y) in [(-9, -62), (8, -74), (-3, -87)] {
    needle.running_stitch(pen, shape([(x, y - 5), (x - 2, y - 14)]), floss.stone.lighter(15), 1.4)
    needle.french_knot(pen, Point(F64(x), F64(y)), floss.stone.lighter(6), 3.8)
  }

  boulder = shape([(-11, 3), (-8, -7), (2, -10), (10, -4), (11, 6), (2, 10), (-7, 9)])
  for i, centre in shape([(1, -39), (-8, -22), (9, -22), (-11, -4), (11, -3), (0, -10)]) {
    outline = boulder.map(corner => corner.turned(F64(i)).moved(centre.x, centre.y))
    needle.satin(pen, outline, floss.stone.lighter(i % 3 * 6 - 5), F64(i) * 0.9)
    needle.back_stitch(pen, outline + [outline[0]], floss.ink, 1.4)
  }
}
