// Everything that's embroidered ahead of time.
import ../rules/bus { Team }
import ./bulge
import ./cloth
import ./figures
import ./floss
import ./needle { Pen }
import ./patch { Patch }
import ./point { Point }

// A list has a patch for each team.
pub data Workbox { detail: F64, cloth: Patch, buses: List<Patch>, bulges: List<Patch> }

pub fn Workbox.new(detail: F64) -> Workbox {
  Workbox {
    detail,
    cloth: cloth.embroidered(detail),
    buses: Team.all.map(team => figure(detail, pen => figures.bus(pen, floss.of_team(team)))),
    bulges: Team.all.map(team => figure(detail, pen => bulge.bus(pen, floss.of_team(team)))),
  }
}

fn figure(detail: F64, embroider: fn(Pen)) -> Patch {
  Patch(Point(-60.0, -100.0), Point(120.0, 124.0), detail * 1.5, embroider)
}
