// Tissue paper lies over the rest of the sampler, so that the ledge being raced stands out.
import browser
import ../rules/course { Leg }
import ../rules/ledge { middle }
import ./floss
import ./layout { cloth_height, cloth_width, on_road, slope }
import ./needle { Pen }

pub fn draw(pen: Pen, around: Leg, opacity: F64) {
  centre = on_road(around, middle).moved(0.0, -18.0)
  down = slope(around) + 90.0.to_radians()
  (top, bottom) = (centre.along(down, -150.0), centre.along(down, 150.0))
  tissue = pen.create_linear_gradient(top.x, top.y, bottom.x, bottom.y)
  for (at, cover) in [(0.0, opacity), (0.2, 0.0), (0.8, 0.0), (1.0, opacity)] {
    tissue.add_color_stop(at, floss.linen.css(cover))
  }

  pen.fill_style = tissue
  pen.fill_rect(0, 0, cloth_width, cloth_height)
}
