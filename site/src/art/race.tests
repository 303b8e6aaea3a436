import test_tabs
import ../following { Follower }
import ../playing { Shade, colour_on_cloth, shade }

with test_tabs

fn seen_at(game: Follower, place: Int, height: F64) -> Shade {
  shade(
    colour_on_cloth(game.tab, game.shot, on_road(game.contest.leg(), place).moved(0.0, -height))
  )
}

test "on every ledge, each obstacle and passenger is in view when the race begins" {
  set_time_limit(10m)
  var game = Follower()
  for leg in Leg.all {
    game.run_until(contest => contest.leg() == leg and contest.phase == :racing)
    for obstacle in game.round().ledge.obstacles {
      match obstacle.hazard {
        :rockfall => expect seen_at(game, obstacle.at, 10.0) == :dark
        :knot => expect seen_at(game, obstacle.at, 19.0) == :purple
      }
    }

    for passenger in game.round().waiting {
      expect seen_at(game, passenger.at, 25.0).name == (passenger.waits_for?.name else "gold")
    }
  }
}
