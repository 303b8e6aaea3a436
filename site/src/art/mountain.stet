// The mountain in satin stitch, and the road that climbs it.
import browser
import math { pi }
import random { Rng }
import ../rules/course { Leg }
import ../rules/ledge { ledge_length }
import ./floss { Floss }
import ./layout { cloth_width, hairpin, on_road }
import ./motifs
import ./needle { Pen, Strand }
import ./point { Point }

const edge = 72.0
const skyline_foot = 535.0

// The ground turns from grass to heather to ice as the road climbs.
table ground(leg: Leg) -> Floss {
  :meadow => Floss(98, 34, 44)
  :granny => Floss(140, 26, 40)
  :pocket => Floss(62, 32, 44)
  :scree  => Floss(24, 40, 50)
  :tangle => Floss(312, 17, 50)
  :summit => Floss(215, 24, 54)
}

pub fn embroider(pen: Pen, edit rng: Rng) {
  for (x, y, spread) in [(400.0, 270.0, 250.0), (1030.0, 262.0, 270.0)] {
    peak(pen, Point(x, y), spread, Floss(225, 26, 70))
  }

  for (x, y, spread) in [(232.0, 350.0, 160.0), (1208.0, 345.0, 160.0), (720.0, 205.0, 310.0)] {
    peak(pen, Point(x, y), spread, Floss(205, 28, 54))
  }

  tree_line(pen, edit rng)
  for leg in reverse Leg.all {
    distant_woods(pen, leg, edit rng)
    cliff(pen, leg, edit rng)
  }

  road(pen)
}

fn peak(pen: Pen, top: Point, spread: F64, colour: Floss) {
  (left, right) = (Point(top.x - spread, skyline_foot), Point(top.x + spread, skyline_foot))
  foot = left.toward(right, 0.62)
  elbow = top.toward(foot, 0.45).moved(-spread * 0.16, 0.0)
  needle.satin(pen, [top, elbow, foot, left], colour.lighter(9), -1.15, width: 3.0)
  needle.satin(pen, [top, right, foot, elbow], colour.darker(7), 1.15, width: 3.0)
  for (side, snow, angle) in [(left, floss.snow, -1.25), (right, Floss(210, 36, 86), 1.25)] {
    rim = top.toward(side, 0.36)
    notch = top.toward(rim.toward(elbow, 0.25), 0.76)
    tongue = top.toward(rim.toward(elbow, 0.5), 1.08)
    cleft = top.toward(rim.toward(elbow, 0.76), 0.74)
    needle.satin(pen, [top, rim, notch, tongue, cleft, elbow], snow, angle, width: 3.0)
  }
}

// These are kept pale, since the race is drawn over them.
fn distant_woods(pen: Pen, leg: Leg, edit rng: Rng) {
  pen.global_alpha = 0.2
  for place in 1500..ledge_length by 1500 {
    if rng.chance(0.35) { continue }
    foot = on_road(leg, place + rng.between(-400, 400)).moved(0.0, -8.0)
    motifs.fir(pen, foot, 42.0 + 48.0 * rng.float(), ground(leg).lighter(8))
  }

  pen.global_alpha = 1
}

fn tree_line(pen: Pen, edit rng: Rng) {
  for x in 90..=1350 by 15 {
    foot = Point(F64(x), skyline_foot + 4.0 + 8.0 * rng.float())
    motifs.fir(pen, foot, 34.0 + 26.0 * rng.float(), floss.pine.lighter(rng.between(-4, 12)))
  }
}

// The drop below a ledge is in long-and-short stitch, with each row darker than the one beneath.
fn cliff(pen: Pen, leg: Leg, edit rng: Rng) {
  for row in reverse 0..3 {
    var strands = List<Strand>()
    for place in -1800..ledge_length + 1800 by 170 {
      top = on_road(leg, place)
      taper = min(min(top.x, cloth_width - top.x) - edge - 40.0, 90.0) / 90.0
      swell = 1.0 + 0.25 * (top.x / 47.0 + top.y).sin() + 0.2 * (top.x / 19.0).sin()
      depth = (F64(row + 1) * 15.0 * swell + 10.0 * rng.float()) * taper
      bottom = top.moved(rng.float() * 3.0 - 1.5, 8.0 + depth)
      strands.push((top.moved(0.0, max(depth - 22.0, 6.0)), bottom))
    }

    needle.sew(pen, strands, ground(leg).lighter(row * 11 - 7), 2.6)
  }
}

// The road is a pale ribbon, so that the buses' threads stand out on it.
fn road(pen: Pen) {
  line = [on_road(:meadow, -3600)] + Leg.all.flat_map(hairpin)
  strands = List.filled_by(line.size - 1, i => (line[i], line[i + 1]))
  needle.stroke(pen, strands, floss.bark.css(0.3), 21.0, drop: 2.0)
  needle.stroke(pen, strands, floss.road.css(), 19.0)
  for offset in [-9.5, 9.5] {
    verge = List.filled_by(line.size, i => {
      (from, to) = strands[min(i, strands.size - 1)]
      line[i].along((to.y - from.y).atan2(to.x - from.x) + pi / 2.0, offset)
    })

    needle.back_stitch(pen, verge, floss.bark.lighter(14), 1.8)
  }
}
