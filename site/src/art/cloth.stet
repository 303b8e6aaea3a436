// The cloth, with all that's sewn on it before a match begins.
import browser
import random { Rng }
import ../rules/course { Leg }
import ../rules/ledge { ledge_length }
import ./floss
import ./lettering
import ./motifs
import ./layout { cloth_height, cloth_width, on_road }
import ./mountain
import ./needle { Pen }
import ./patch { Patch, placed }
import ./point { Point }

pub fn embroidered(detail: F64) -> Patch {
  Patch(Point(0.0, 0.0), Point(cloth_width, cloth_height), detail, pen => {
    // The seed is fixed, so the cloth is the same when it's made again at another size.
    var rng = random.new(1)
    weave(pen, edit rng)
    border(pen)
    heading(pen)
    sky(pen)
    mountain.embroider(pen, edit rng)
    wildlife(pen, edit rng)
  })
}

fn weave(pen: Pen, edit rng: Rng) {
  pen.fill_style = floss.linen.css()
  pen.fill_rect(0, 0, cloth_width, cloth_height)
  for at in 0..cloth_height.to_int_clamped() by 4 {
    pen.fill_style = floss.bark.css(0.03 + 0.06 * rng.float())
    pen.fill_rect(0, at, cloth_width, 1.3)
    pen.fill_style = floss.bark.css(0.03 + 0.06 * rng.float())
    pen.fill_rect(at, 0, 1.3, cloth_height)
  }

  // Slubs are the short, thick lengths of yarn that tell linen from cotton.
  pen.fill_style = floss.snow.css(0.5)
  for _ in 0..2500 {
    (x, y) = (rng.float() * cloth_width, rng.float() * cloth_height)
    length = 6.0 + 20.0 * rng.float()
    if rng.chance(0.5) {
      pen.fill_rect(x, y, length, 1.4)
    } else {
      pen.fill_rect(x, y, 1.4, length)
    }
  }
}

fn border(pen: Pen) {
  needle.running_stitch(pen, inset(12.0), floss.red, 2.2)
  needle.back_stitch(pen, inset(58.0), floss.gold.darker(10), 2.2)
  corners = inset(35.0)
  for i in 1..corners.size { motifs.vine(pen, corners[i - 1], corners[i]) }
}

// A line all the way round the cloth, this far in from its edge.
fn inset(margin: F64) -> List<Point> {
  (right, bottom) = (cloth_width - margin, cloth_height - margin)
  start = Point(margin, margin)
  [start, Point(right, margin), Point(right, bottom), Point(margin, bottom), start]
}

fn heading(pen: Pen) {
  lettering.write(pen, "RIGHT", Point(405.0, 132.0), floss.red, 10.5)
  lettering.write(pen, "OF", Point(688.0, 140.0), floss.gold.darker(12), 8.0)
  lettering.write(pen, "STITCH", Point(1003.0, 132.0), floss.blue, 10.5)

  // No sampler is complete without its alphabet.
  alphabet = "ABCDEFGHIJKLMNOPQRSTUVWXYZ * 1234567890"
  lettering.write(pen, alphabet, Point(cloth_width / 2.0, 1866.0), floss.pine.lighter(12), 4.6)
}

fn sky(pen: Pen) {
  motifs.sun(pen, Point(1250.0, 250.0))
  for (x, y) in [(190.0, 262.0), (545.0, 250.0), (905.0, 240.0)] { motifs.cloud(pen, Point(x, y)) }
}

// The goats keep off the road, where they could be taken for obstacles.
fn wildlife(pen: Pen, edit rng: Rng) {
  for top in [Point(400.0, 272.0), Point(1208.0, 347.0)] {
    placed(pen, top, () => motifs.goat(pen))
  }

  for leg in Leg.all {
    for place in 2000..ledge_length - 1000 by 3700 {
      at = on_road(leg, place + rng.between(-900, 900)).moved(0.0, 24.0 + 14.0 * rng.float())
      motifs.flower(pen, at, 5.0, floss.snow)
    }

    if leg == :meadow { continue }
    placed(
      pen,
      on_road(leg, leg.uphill().place_after(ledge_length + 1800)).moved(0.0, 98.0),
      () => {
        if leg.uphill() == :red { pen.scale(-1, 1) }
        motifs.tussock(pen)
        motifs.goat(pen)
      },
    )
  }
}
