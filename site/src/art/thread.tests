import test_tabs
import ../canvas { Shade }
import ../following { Follower }

with test_tabs

// What's this far below blue's thread, where the bus had come so far.
fn seen_after(game: Follower, travelled: Int, below: F64 = 0.0) -> Shade {
  game.seen_behind(:blue, game.round().blue.travelled - travelled, -4.0 - below)
}

// Both cross the first ledge on the back. Blue is tipped for popping up, and then dives onto red.
test "a tip leaves a star, and an unpicking a tuft from which the thread goes on along the front" {
  set_time_limit(5m)
  var game = Follower(device: :phone)
  game.run_until(contest => contest.phase == :racing)
  for team in Team.all { game.press(team) }
  for gap in [6000, 0] {
    game.run_until(contest => contest.round().gap() < gap)
    game.press(:blue)
  }

  [_, tipped_at, unpicked_at] = copy game.round().blue.holes else panic("blue pressed three times")
  game.run_until(contest => contest.round().blue.travelled > unpicked_at + 6000)
  expect seen_after(game, tipped_at) == :gold and seen_after(game, tipped_at - 1500) != :gold
  expect [-150, -75, 0, 75, 150].any(
    aside => seen_after(game, unpicked_at + aside, below: 17.0) == :blue
  )
  expect [1500, 2000, 2500].all(beyond => seen_after(game, unpicked_at + beyond) == :blue)
}

// Blue dives early on the first ledge and delivers nothing, so it starts the next 2 stitches along.
test "a head start isn't sewn, and the thread begins where the bus set off" {
  set_time_limit(5m)
  var game = Follower(device: :phone)
  game.run_until(contest => contest.round().blue.travelled >= 4000)
  game.press(:blue)
  game.run_until(contest => contest.leg() == :granny and contest.round().blue.travelled > 7500)
  expect [500, 1000, 1500, 2500, 3000].map(travelled => seen_after(game, travelled))
    == [:pale, :pale, :pale, :blue, :blue]
}
