import ../rules/bus { Team }
import ../rules/contest { Seats }

test "a camera that lags behind still shows each bus, and the road around it" {
  screen = each(Point(390.0, 520.0), Point(1900.0, 900.0))
  var contest = Contest(3, Seats { blue: :bobbin }), shot = title
  while contest.phase != :over {
    contest.tick()
    wanted = if contest.phase == :racing {
      both_buses(contest, 600.0)
    } else {
      whole_ledge(contest.leg())
    }

    shot = shot.toward(wanted, 5.0 / lag_ms)
    if contest.phase != :racing { continue }
    for team in Team.all {
      bus = on_road(contest.leg(), contest.round().bus(team).place())
      (corner, scale) = (shot.corner(screen), shot.scale(screen))
      expect corner.x + 140.0 < bus.x < corner.x + screen.x / scale - 140.0
      expect corner.y + 110.0 < bus.y < corner.y + screen.y / scale - 20.0
    }
  }
}
