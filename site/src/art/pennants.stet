// The flags that tell the drivers who has right of way.
import browser
import ../rules/bus { Bus }
import ../rules/course { Leg }
import ../rules/round { Round }
import ./camera { View }
import ./floss { Floss }
import ./layout { on_road }
import ./needle { Pen }
import ./patch { placed }
import ./point { Point, shape }
import ./thread

table Pennant  | words: Str     | cloth: Floss           | letters: Floss {
  right_of_way | "RIGHT OF WAY" | floss.gold.lighter(10) | floss.ink
  give_way     | "GIVE WAY!"    | floss.ink              | floss.snow
}

// A pennant's lower edge is this high above the road. Its other sizes grow on a small screen.
const hem_height = 60.0
const length = 128.0
const breadth = 24.0
const letter_size = 14.0
const crown_margin = 17.0

fn enlargement(view: View) -> F64 { view.legible(letter_size) / letter_size }

fn pole_height(view: View) -> F64 { hem_height + 2.0 + breadth * enlargement(view) }

// The pennants and the crown cover whatever they fly over, but don't reach this high above the
// road.
pub fn headroom(view: View) -> F64 { pole_height(view) + 26.0 * enlargement(view) }

// The stitch that has right of way is laid on gold, whichever side of the cloth it's on.
pub fn gild_longer_stitch(pen: Pen, leg: Leg, round: Round) {
  claim if round.may_yet_meet() { needle.stroke called }

  if not round.may_yet_meet() { return }
  bus = round.bus(round.right_of_way())
  from = thread.point_after(leg, bus.team, bus.travelled - bus.stitch)
  to = thread.point_after(leg, bus.team, bus.travelled)
  needle.stroke(pen, [(from, to)], floss.gold.lighter(8).css(0.9), 13.0)
}

pub fn draw(pen: Pen, leg: Leg, round: Round, view: View) {
  // On any ledge and at any distance, the pennants fly for as long as the buses may yet meet.
  spec loser = round.right_of_way().rival()
  claim if round.may_yet_meet() {
    fly(leg: leg, bus: round.bus(loser.rival()), pennant: :right_of_way) called and crown called
  }

  claim if round.must_give_way(loser) {
    fly(leg: leg, bus: round.bus(loser), pennant: :give_way) called
  }

  // A pennant never says what isn't so.
  claim before fly(_, pennant, _, bus, rival, _) {
    rival == round.bus(bus.team.rival())
      and ((pennant.words == "RIGHT OF WAY" and round.right_of_way() == bus.team)
        or (pennant.words == "GIVE WAY!" and round.must_give_way(bus.team)))
  }

  if not round.may_yet_meet() { return }
  (holder, other) = (round.bus(round.right_of_way()), round.bus(round.right_of_way().rival()))
  fly(pen, :right_of_way, leg, holder, other, view)
  placed(pen, crown_place(leg, holder, other, view), () => {
    pen.scale(enlargement(view), enlargement(view))
    crown(pen)
  })

  if round.must_give_way(other.team) { fly(pen, :give_way, leg, other, holder, view) }
}

// A pennant streams out from its hoist, to the left if `outward` is -1 and to the right if it's 1.
data Hang { hoist: F64, outward: F64 }

// A pennant streams away from the rival, so the two never overlap. Where that would take it off the
// screen, it slides back over its pole, but never past halfway to the rival.
fn hang(leg: Leg, bus: Bus, rival: Bus, view: View) -> Hang {
  pole = on_road(leg, bus.place()).x
  halfway = (pole + on_road(leg, rival.place()).x) / 2.0
  room = (length + 3.0) * enlargement(view)
  is_on_the_left =
    bus.place() < rival.place() or (bus.place() == rival.place() and bus.team == :red)
  if is_on_the_left {
    Hang { hoist: min(max(pole, view.corner.x + room), halfway), outward: -1.0 }
  } else {
    Hang { hoist: max(min(pole, view.far_corner.x - room), halfway), outward: 1.0 }
  }
}

// The crown sits wholly on its bus's pennant, as near to the pole as that allows.
fn crown_place(leg: Leg, bus: Bus, rival: Bus, view: View) -> Point {
  foot = on_road(leg, bus.place())
  Hang { hoist, outward } = hang(leg, bus, rival, view)
  out = ((foot.x - hoist) * outward / enlargement(view)).clamp(crown_margin, length - crown_margin)
  Point(hoist + out * outward * enlargement(view), foot.y - pole_height(view))
}

fn fly(pen: Pen, pennant: Pennant, leg: Leg, bus: Bus, rival: Bus, view: View) {
  foot = on_road(leg, bus.place())
  pole = (foot.moved(0.0, -46.0), foot.moved(0.0, -pole_height(view)))
  needle.sew(pen, [pole], floss.of_team(bus.team), 3.0 * enlargement(view))

  Hang { hoist, outward } = hang(leg, bus, rival, view)
  flutter = 2.5 * (F64(bus.travelled) / 350.0).sin()
  outline = [(0.0, 1.0), (1.0, 1.0), (0.93, 0.5), (1.0, 0.0), (0.0, 0.0), (0.0, 1.0)].map(
    ((out, up)) => Point(out * length * outward, out * flutter - up * breadth)
  )
  placed(pen, Point(hoist, foot.y - hem_height), () => {
    pen.scale(enlargement(view), enlargement(view))
    needle.trace_outline(pen, outline)
    pen.fill_style = pennant.cloth.css()
    pen.fill()
    needle.back_stitch(pen, outline, pennant.cloth.darker(18), 1.6)
    pen.font = "bold {letter_size}px Georgia, serif"
    pen.text_align = :center
    pen.fill_style = pennant.letters.css()
    pen.fill_text(pennant.words, 61.0 * outward, flutter / 2.0 - 7.0, 106)
  })
}

pub fn crown(pen: Pen) {
  outline = shape([(-11, 0), (-15, -16), (-6, -9), (0, -20), (6, -9), (15, -16), (11, 0), (-11, 0)])
  needle.satin(pen, outline, floss.gold.lighter(4), 1.5)
  needle.back_stitch(pen, outline, floss.gold.darker(24), 1.4)
}
