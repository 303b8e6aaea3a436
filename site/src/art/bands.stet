// The three ribbons across the road that show where each tip is earned.
import browser
import ../rules/bus { Bus, Team, bus_length }
import ../rules/course { Leg }
import ../rules/ledge { one_stitch }
import ../rules/round { Round }
import ../rules/tip { Band }
import ./camera { View }
import ./floss { Floss }
import ./layout { on_road }
import ./needle { Pen }
import ./point { Point }

const shown_from = 10 * one_stitch

table ribbon(band: Band) -> Floss {
  :inner  => Floss(22, 95, 66)
  :middle => Floss(48, 95, 64)
  :outer  => Floss(165, 55, 74)
}

pub fn draw(pen: Pen, leg: Leg, round: Round, view: View) {
  spec is_near = 0 <= round.gap() - bus_length <= 10_000
  claim every team: Team {
    is_due = is_near and round.must_give_way(team) and round.bus(team).tip is none
    is_due == (lay_ahead_of(leg: leg, bus: round.bus(team.rival())) called)
  }

  for team in Team.all {
    if round.offers_tip(team) and round.road() <= shown_from {
      lay_ahead_of(pen, leg, round.bus(team.rival()), view.legible(24.0))
    }
  }
}

// A ribbon is sheer where the buses drive. Its figure hangs below the road, where nothing hides it.
fn lay_ahead_of(pen: Pen, leg: Leg, bus: Bus, figure_size: F64) {
  nose = bus.travelled + bus_length / 2
  pen.font = "bold {figure_size}px Georgia, serif"
  pen.text_align = :center
  for band in Band.all {
    near = on_road(leg, bus.team.place_after(nose + band.nearest))
    far = on_road(leg, bus.team.place_after(nose + band.furthest()))
    fill_between(pen, near, far, -50.0, 0.0, ribbon(band).css(0.45))
    fill_between(pen, near, far, -9.0, 20.0 + figure_size, ribbon(band).css())
    hem = [near, far].map(end => end.moved(0.0, 20.0 + figure_size))
    needle.back_stitch(pen, hem, ribbon(band).darker(30), 1.6)

    centre = near.toward(far, 0.5)
    pen.fill_style = floss.ink.css()
    pen.fill_text("{band.fares}", centre.x, centre.y + 12.0 + figure_size, 18)
  }
}

fn fill_between(pen: Pen, near: Point, far: Point, top: F64, bottom: F64, style: Str) {
  outline = [
    near.moved(0.0, top),
    far.moved(0.0, top),
    far.moved(0.0, bottom),
    near.moved(0.0, bottom),
  ]
  needle.trace_outline(pen, outline)
  pen.fill_style = style
  pen.fill()
}
