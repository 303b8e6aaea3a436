// The flags that tell the drivers who has right of way.
import browser
import ../rules/bus { Bus }
import ../rules/course { Leg }
import ../rules/round { Round }
import ./floss { Floss }
import ./layout { on_road }
import ./needle { Pen }
import ./patch { placed }
import ./point { Point, shape }
import ./thread

// The stitch that has right of way is laid on gold, whichever side of the cloth it's on.
pub fn gild_longer_stitch(pen: Pen, leg: Leg, round: Round) {
  claim if round.may_yet_meet() { needle.stroke called }

  if not round.may_yet_meet() { return }
  bus = round.bus(round.right_of_way())
  from = thread.point_after(leg, bus.team, bus.travelled - bus.stitch)
  to = thread.point_after(leg, bus.team, bus.travelled)
  needle.stroke(pen, [(from, to)], floss.gold.lighter(8).css(0.9), 13.0)
}

pub fn draw(pen: Pen, leg: Leg, round: Round) {
  // On any ledge and at any distance, the pennants fly for as long as the buses may yet meet.
  spec loser = round.right_of_way().rival()
  claim if round.may_yet_meet() {
    fly(leg: leg, bus: round.bus(loser.rival()), words: "RIGHT OF WAY") called and crown called
  }

  claim if round.must_give_way(loser) {
    fly(leg: leg, bus: round.bus(loser), words: "GIVE WAY!") called
  }

  // A pennant never says what isn't so.
  claim before fly(_, _, bus, words, _, _) {
    (words == "RIGHT OF WAY" and round.right_of_way() == bus.team)
      or (words == "GIVE WAY!" and round.must_give_way(bus.team))
  }

  if not round.may_yet_meet() { return }
  holder = round.right_of_way()
  fly(pen, leg, round.bus(holder), "RIGHT OF WAY", floss.gold.lighter(10), floss.ink)
  placed(pen, on_road(leg, round.bus(holder).place()).moved(0.0, -86.0), () => crown(pen))
  if round.must_give_way(holder.rival()) {
    fly(pen, leg, round.bus(holder.rival()), "GIVE WAY!", floss.ink, floss.snow)
  }
}

// A pennant streams out behind its bus, so the two don't overlap before the buses meet.
fn fly(pen: Pen, leg: Leg, bus: Bus, words: Str, cloth: Floss, letters: Floss) {
  behind = if bus.team == :red { -1.0 } else { 1.0 }
  flutter = 2.5 * (F64(bus.travelled) / 350.0).sin()
  outline = shape([(0, -84), (128, -84), (119, -72), (128, -60), (0, -60), (0, -84)])
    .map(corner => Point(corner.x * behind, corner.y + flutter * corner.x / 128.0))
  placed(pen, on_road(leg, bus.place()), () => {
    needle.trace_outline(pen, outline)
    pen.fill_style = cloth.css()
    pen.fill()
    needle.back_stitch(pen, outline, cloth.darker(18), 1.6)
    needle.sew(pen, [(Point(0.0, -46.0), Point(0.0, -86.0))], floss.of_team(bus.team), 3.0)
    pen.font = "bold 14px Georgia, serif"
    pen.text_align = :center
    pen.fill_style = letters.css()
    pen.fill_text(words, 61.0 * behind, flutter / 2.0 - 67.0, 106)
  })
}

pub fn crown(pen: Pen) {
  outline = shape([(-11, 0), (-15, -16), (-6, -9), (0, -20), (6, -9), (15, -16), (11, 0), (-11, 0)])
  needle.satin(pen, outline, floss.gold.lighter(4), 1.5)
  needle.back_stitch(pen, outline, floss.gold.darker(24), 1.4)
}
