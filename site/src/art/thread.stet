// The thread that a bus trails along its ledge.
import math { tau }
import ../rules/bus { Bus, Team }
import ../rules/course { Leg }
import ./floss { Floss }
import ./layout { on_road }
import ./needle { Pen, Strand }
import ./point { Point }

// The two threads lie side by side on the road, so that neither hides the other.
pub table lane(team: Team) -> F64 {
  :red  => -4.0
  :blue => 4.0
}

pub fn point_after(leg: Leg, team: Team, travelled: Int) -> Point {
  on_road(leg, team.place_after(travelled)).moved(0.0, lane(team))
}

// A bus starts on the front, so every second stitch is on the back, and barely shows through.
pub fn draw(pen: Pen, leg: Leg, bus: Bus) {
  colour = floss.of_team(bus.team)
  ends = ([bus.head_start] + bus.holes + [bus.travelled]).map(
    distance => point_after(leg, bus.team, distance)
  )
  for i in 1..ends.size {
    needle.dot(pen, ends[i - 1], 3.6, floss.ink.css(0.6))
    if i % 2 == 1 {
      cord(pen, ends[i - 1], ends[i], colour)
    } else {
      needle.stroke(pen, needle.divided(ends[i - 1..i + 1], 8.0, 0.3), colour.css(0.45), 2.6)
    }
  }

  for distance in bus.breaks { fray(pen, point_after(leg, bus.team, distance), colour) }
}

// A snag leaves a gap, so that the unbroken stitch looks as long as the rules say it is.
fn fray(pen: Pen, at: Point, colour: Floss) {
  needle.stroke(pen, [(at.moved(-6.0, 0.0), at.moved(6.0, 0.0))], floss.road.css(), 7.0)
  for side in [-1.0, 1.0] {
    ends = [-5.0, 0.0, 5.0].map(splay => (at.moved(side * 11.0, 0.0), at.moved(side * 5.0, splay)))
    needle.stroke(pen, ends, colour.css(), 1.5)
  }
}

// The star is the smaller, so both show if a bus is unpicked just where it was tipped.
pub fn mementos(pen: Pen, leg: Leg, buses: [Bus]) {
  for bus in buses {
    distance = bus.unpicked_at() else continue
    tuft(pen, point_after(leg, bus.team, distance), floss.of_team(bus.team))
  }

  for bus in buses {
    tip = bus.tip else continue
    star(pen, point_after(leg, bus.team, tip.travelled))
  }
}

fn tuft(pen: Pen, at: Point, colour: Floss) {
  needle.sew(pen, needle.rays(at, 22, 4.0, 20.0), colour, 2.6)
  needle.sew(pen, needle.rays(at, 13, 2.0, 13.0), colour.lighter(20), 2.2)
  needle.french_knot(pen, at, colour, 4.5)
}

fn star(pen: Pen, at: Point) {
  outline = List.filled_by(
    11,
    i => at.along(tau * (F64(i) / 10.0 - 0.25), if i % 2 == 0 { 18.0 } else { 8.0 }),
  )
  needle.satin(pen, outline, floss.gold.lighter(6), 0.9)
  needle.back_stitch(pen, outline, floss.gold.darker(24), 1.4)
}

pub fn cord(pen: Pen, from: Point, to: Point, colour: Floss) {
  needle.sew(pen, [(from, to)], colour.darker(9), 4.8)
  twist = (to.y - from.y).atan2(to.x - from.x) - 0.6
  plies: List<Strand> = needle.divided([from, to], 6.0, 0.5)
    .map(((_, at)) => (at.along(twist, -2.2), at.along(twist, 2.2)))
  needle.stroke(pen, plies, colour.lighter(12).css(), 2.0)
}
