// Everything that's embroidered ahead of time.
import ../rules/bus { Team }
import ./bulge
import ./cloth
import ./figures
import ./floss { Floss }
import ./needle { Pen }
import ./patch { Patch }
import ./point { Point }

// A list has a patch for each team.
pub data Workbox {
  detail: F64,
  cloth: Patch,
  buses: List<Patch>,
  bulges: List<Patch>,
  remains: List<Patch>,
  regulars: List<Patch>,
  gold_passenger: Patch,
  rockfall: Patch,
  knot: Patch,
}

pub fn Workbox.new(detail: F64) -> Workbox {
  Workbox {
    detail,
    cloth: cloth.embroidered(detail),
    buses: for_each_team(detail, figures.bus),
    bulges: for_each_team(detail, bulge.bus),
    remains: for_each_team(detail, figures.remains),
    regulars: for_each_team(detail, figures.passenger),
    gold_passenger: figure(detail, pen => figures.passenger(pen, floss.gold)),
    rockfall: figure(detail, figures.rockfall),
    knot: figure(detail, bulge.knot),
  }
}

fn figure(detail: F64, embroider: fn(Pen)) -> Patch {
  Patch(Point(-60.0, -100.0), Point(120.0, 124.0), detail * 1.5, embroider)
}

fn for_each_team(detail: F64, embroider: fn(Pen, Floss)) -> List<Patch> {
  Team.all.map(team => figure(detail, pen => embroider(pen, floss.of_team(team))))
}
