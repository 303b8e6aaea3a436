import test_tabs { TestColor }
import ../canvas { Shade, shade, tint }
import ../following { Follower }
import ./camera

with test_tabs

fn thread_at(game: Follower, leg: Leg, team: Team, travelled: Int) -> TestColor {
  lane = if team == :red { -4.0 } else { 4.0 }
  game.canvas.colour_on_cloth(on_road(leg, team.place_after(travelled)).moved(0.0, lane))
}

// The bus that's going downhill is on the back from about 25,500 to 29,500, and the other never is.
test "the finished sampler holds both threads on every ledge, and shows where each bus dived" {
  set_time_limit(10m)
  var game = Follower()
  for leg in Leg.all {
    for gap in [6000, -4000] {
      game.run_until(contest => contest.leg() == leg and contest.round().gap() < gap)
      game.press(leg.uphill().rival())
    }
  }

  game.run_until(contest => contest.phase == :over)
  while game.shot != camera.whole_sampler { game.next_frame() }
  game.tab.resize(2200, 2030)
  game.next_frame()

  for leg in Leg.all {
    for (team, sewn) in [(Team.red, Shade.red), (Team.blue, Shade.blue)] {
      seen = [2200, 24_000, 27_500, 31_900, 53_800].map(at => shade(thread_at(game, leg, team, at)))
      expect seen == [sewn, sewn, if team == leg.uphill() { sewn } else { :pale }, sewn, sewn]
    }
  }
}

// An upright phone has room for the ledge below. Blue was unpicked there after 26,200, and
// rethreaded.
test "the last ledge's threads show through the tissue paper" {
  set_time_limit(5m)
  var game = Follower(device: :phone)
  game.run_until(contest => contest.leg() == :granny and contest.phase == :racing)
  for team in Team.all {
    is_sewn = [4000, 24_000, 31_000].map(at => tint(thread_at(game, :meadow, team, at), team) > 30)
    expect is_sewn == [true, true, true]
  }
}
