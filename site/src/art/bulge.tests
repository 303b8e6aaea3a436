import test_tabs
import ../canvas { tint }
import ../following { Follower }
import ../rules/bus { Team }

with test_tabs

type Look = bare | bulge | bus

table look(strength: Int) -> Look {
  25..=99   => :bulge
  100..=255 => :bus
  else      => :bare
}

// Looks along a bus and just beyond each end, except where a passenger stands in the way.
fn expect_drawn_as(game: Follower, team: Team, expected: Look) {
  for distance in [-2800, -1000, -500, 0, 500, 1000, 2800] {
    place = team.place_after(game.round().bus(team).travelled - distance)
    if game.round().waiting.any(passenger => (passenger.at - place).abs() < 500) { continue }
    seen = look(tint(game.colour_behind(team, distance, 16.0), team))
    expect seen == if distance.abs() <= 1000 { expected } else { :bare }
  }
}

test "a bus on the back is a bulge in its own colour, which moves along until it pops up" {
  set_time_limit(5m)
  team = each(Team.red, Team.blue)
  var game = Follower()
  game.run_until(contest => contest.round().bus(team).travelled > 16_500)
  expect_drawn_as(game, team, :bus)

  game.press(team)
  for distance in [18_500, 20_000, 21_500] {
    game.run_until(contest => contest.round().bus(team).travelled > distance)
    expect_drawn_as(game, team, :bulge)
  }

  game.press(team)
  game.run_until(contest => contest.round().bus(team).stitch > 900)
  expect_drawn_as(game, team, :bus)
}
