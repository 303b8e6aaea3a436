// Where things are on the cloth, which has its own coordinates whatever the size of the screen.
import math { pi }
import ../rules/course { Leg }
import ../rules/ledge { ledge_length }
import ./point { Point }

pub const cloth_width = 1440.0
pub const cloth_height = 1960.0

const road_left = 160.0
const road_width = 1120.0
const road_foot = 1660.0
const leg_rise = 40.0
const hairpin_radius = 75.0

// The point in the middle of the road at this place on a leg.
pub fn on_road(leg: Leg, place: Int) -> Point {
  across = F64(place) / F64(ledge_length)
  climbed = if leg.uphill() == :red { across } else { 1.0 - across }
  foot = road_foot - F64(Int(leg)) * (leg_rise + 2.0 * hairpin_radius)
  Point(road_left + across * road_width, foot - climbed * leg_rise)
}

// The angle of a leg, as seen from its left end.
pub fn slope(leg: Leg) -> F64 {
  (on_road(leg, ledge_length).y - on_road(leg, 0).y).atan2(road_width)
}

// The middle of the road where it goes on from the top of a leg. The last leg runs out straight.
pub fn hairpin(leg: Leg) -> List<Point> {
  top = on_road(leg, leg.uphill().place_after(ledge_length))
  if leg == :summit { return [top, on_road(leg, -3600)] }
  centre = top.moved(0.0, -hairpin_radius)
  turn = if leg.uphill() == :red { -pi } else { pi }
  List.filled_by(21, step => centre.along(pi / 2.0 + turn * F64(step) / 20.0, hairpin_radius))
}
