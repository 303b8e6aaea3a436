import test_tabs
import ../following { Follower }

with test_tabs

// The figure of the band, if any, in which this bus's nose would be with so much road left.
fn band_seen(game: Follower, team: Team, road: Int) -> Int {
  colour = game.colour_behind(team.rival(), -1800 - road, -13.0)
  match (colour.r / 10, colour.g / 10, colour.b / 10) {
    (25, 14, 8) => 6
    (25, 21, 7) => 4
    (15, 22, 20) => 2
    else => 0
  }
}

fn expect_bands(game: Follower, team: Team, are_shown: Bool) {
  seen = [-120, 120, 880, 1120, 1880, 2120, 2880, 3120].map(road => band_seen(game, team, road))
  expect seen == [0, 6, 6, 4, 4, 2, 2, 0].map(fares => if are_shown { fares } else { 0 })
}

// Either red has right of way on the front, or blue has it on the back.
test "the bands lie where the tips are earned, from 10 stitches of road until the buses touch" {
  set_time_limit(5m)
  team = each(Team.blue, Team.red)
  var game = Follower()
  game.run_until(contest => contest.phase == :racing)
  if team == :red {
    game.press(:blue)
    game.next_frame()
    game.press(:red)
  }

  game.run_until(contest => contest.round().gap() < 16_000)
  while game.round().gap() > 1000 {
    expect_bands(game, team, 3600 <= game.round().gap() <= 13_600)
    game.next_frame()
  }
}

test "the bands go when a bus ducks, and come back with it unless it has been tipped" {
  set_time_limit(5m)
  (road, is_tipped) = each((8000, false), (3000, true))
  var game = Follower()
  game.run_until(contest => contest.round().road() < road)
  expect_bands(game, :blue, true)
  for _ in 0..2 { game.press(:blue) }
  game.next_frame()
  expect game.round().must_give_way(:blue) and game.round().road() > 0
  expect_bands(game, :blue, not is_tipped)
  game.press(:blue)
  game.next_frame()
  expect_bands(game, :blue, false)
}
