// The cloth, with all that's sewn on it before a match begins.
import browser
import random { Rng }
import ./floss
import ./layout { cloth_height, cloth_width }
import ./mountain
import ./needle { Pen }
import ./patch { Patch }
import ./point { Point }

pub fn embroidered(detail: F64) -> Patch {
  Patch(Point(0.0, 0.0), Point(cloth_width, cloth_height), detail, pen => {
    // The seed is fixed, so the cloth is the same when it's made again at another size.
    var rng = random.new(1)
    weave(pen, edit rng)
    mountain.embroider(pen, edit rng)
  })
}

fn weave(pen: Pen, edit rng: Rng) {
  pen.fill_style = floss.linen.css()
  pen.fill_rect(0, 0, cloth_width, cloth_height)
  for at in 0..cloth_height.to_int_clamped() by 4 {
    pen.fill_style = floss.bark.css(0.03 + 0.06 * rng.float())
    pen.fill_rect(0, at, cloth_width, 1.3)
    pen.fill_style = floss.bark.css(0.03 + 0.06 * rng.float())
    pen.fill_rect(at, 0, 1.3, cloth_height)
  }

  // Slubs are the short, thick lengths of yarn that tell linen from cotton.
  pen.fill_style = floss.snow.css(0.5)
  for _ in 0..2500 {
    (x, y) = (rng.float() * cloth_width, rng.float() * cloth_height)
    length = 6.0 + 20.0 * rng.float()
    if rng.chance(0.5) {
      pen.fill_rect(x, y, length, 1.4)
    } else {
      pen.fill_rect(x, y, 1.4, length)
    }
  }
}
