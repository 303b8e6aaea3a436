// Which part of the cloth is on the screen.
import ../rules/contest { Contest }
import ../rules/course { Leg }
import ../rules/ledge { middle }
import ./layout { cloth_height, cloth_width, on_road }
import ./point { Point }

// The part of the cloth that has to be in view. A screen of another shape shows more. `veil` is how
// much of the cloth away from the race is hidden.
pub data Shot { centre: Point, size: Point, veil: F64 = 0.0 }

pub const whole_sampler = Shot {
  centre: Point(cloth_width / 2.0, cloth_height / 2.0),
  size: Point(cloth_width + 70.0, cloth_height + 70.0),
}

pub const title = Shot { centre: Point(cloth_width / 2.0, 390.0), size: Point(cloth_width, 780.0) }

// The camera trails this far behind the shot that's wanted, which smooths its moves.
pub const lag_ms = 320.0

const ledge_height = 340.0

// This much of the road is kept in view beyond each bus.
const view_ahead = 300.0

pub fn whole_ledge(leg: Leg) -> Shot {
  Shot {
    centre: on_road(leg, middle).moved(0.0, -50.0),
    size: Point(cloth_width, ledge_height),
    veil: 0.5,
  }
}

// Leans in as the buses close on each other, until the view is `narrowest` wide.
pub fn both_buses(contest: Contest, narrowest: F64) -> Shot {
  red = on_road(contest.leg(), contest.round().red.place())
  blue = on_road(contest.leg(), contest.round().blue.place())
  width = ((red.x - blue.x).abs() + 2.0 * view_ahead).clamp(narrowest, cloth_width)
  wide = whole_ledge(contest.leg())
  Shot {
    ..wide,
    centre: Point((red.x + blue.x) / 2.0, wide.centre.y),
    size: Point(width, ledge_height),
  }
}

// The last hair's breadth is taken at once, so that the camera comes to rest.
pub fn Shot.toward(self, other: Shot, fraction: F64) -> Shot {
  if @centre.distance_to(other.centre) + @size.distance_to(other.size) < 0.5 { return other }
  Shot {
    centre: @centre.toward(other.centre, fraction),
    size: @size.toward(other.size, fraction),
    veil: @veil + (other.veil - @veil) * fraction,
  }
}

// The screen's pixels to each unit of the cloth.
pub fn Shot.scale(self, screen: Point) -> F64 { min(screen.x / @size.x, screen.y / @size.y) }

// The point of the cloth that's at the top left corner of the screen.
pub fn Shot.corner(self, screen: Point) -> Point {
  scale = @scale(screen)
  Point(
    start(@centre.x, screen.x / scale, cloth_width),
    start(@centre.y, screen.y / scale, cloth_height),
  )
}

// The part of the cloth that a screen shows, and the width on the cloth of one of the page's
// pixels.
pub data View { corner: Point, far_corner: Point, pixel: F64 }

// `screen` is in the canvas's own pixels, of which there are `pixel_ratio` to one of the page's.
pub fn Shot.view(self, screen: Point, pixel_ratio: F64) -> View {
  (scale, corner) = (@scale(screen), @corner(screen))
  far_corner = corner.moved(screen.x / scale, screen.y / scale)
  View { corner, far_corner, pixel: pixel_ratio / scale }
}

// Lettering of this size is enlarged if it would be too small to read.
pub fn View.legible(self, size: F64, least_pixels: F64 = 11.0) -> F64 {
  max(size, least_pixels * @pixel)
}

// A view stays on the cloth if it fits there, and otherwise has the cloth in its middle.
fn start(centre: F64, seen: F64, whole: F64) -> F64 {
  if seen >= whole { (whole - seen) / 2.0 } else { (centre - seen / 2.0).clamp(0.0, whole - seen) }
}

expect start(50.0, 40.0, 100.0) == 30.0 and start(95.0, 40.0, 100.0) == 60.0
expect start(95.0, 120.0, 100.0) == -10.0
