import test_tabs
import ../following { Follower }

with test_tabs

test "on every ledge, each obstacle and passenger is in view when the race begins" {
  set_time_limit(10m)
  var game = Follower()
  for leg in Leg.all {
    game.run_until(contest => contest.leg() == leg and contest.phase == :racing)
    for obstacle in game.round().ledge.obstacles {
      match obstacle.hazard {
        :rockfall => expect game.canvas.seen_at(obstacle.at, 10.0) == :dark
        :knot => expect game.canvas.seen_at(obstacle.at, 19.0) == :purple
      }
    }

    for passenger in game.round().waiting {
      expect game.canvas.seen_at(passenger.at, 25.0).name == (passenger.waits_for?.name else "gold")
    }
  }
}
