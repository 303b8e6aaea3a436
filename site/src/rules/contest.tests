fn run(edit contest: Contest, ticks: Int) {
  for _ in 0..ticks { contest.tick() }
}

test "nothing moves or dives until the countdown ends" {
  var contest = Contest(1, Seats {})
  run(edit contest, 419)
  contest.press(:red)
  run(edit contest, 1)
  expect contest.phase == :racing and contest.round() == Leg.meadow.lay_out(1)
  contest.press(:red)
  expect contest.round().red.side == :back
}

test "fares score when they're delivered, and not while they're aboard" {
  var contest = Contest(1, Seats { red: :bobbin, blue: :bobbin })
  run(edit contest, 1800)
  expect contest.round().red.fares > 0 and contest.score(:red) == 0 and contest.leader() is none
  while contest.index == 0 { contest.tick() }
  expect contest.score(:red) == contest.rounds[0].red.fares and contest.score(:red) > 0
}

test "the better driver leads at the end, from either seat" {
  (seats, winner) = each((Seats { red: :bobbin }, Team.red), (Seats { blue: :bobbin }, Team.blue))
  var contest = Contest(7, seats)
  while contest.phase != :over { contest.tick() }
  expect contest.leader() == winner
}

test "with presses at random, all six rounds are over in two minutes" (
  seed: u32,
  seats: Seats,
  presses: List<(u8, Team)>,
) {
  var contest = Contest(seed, seats), ticks_left = 120 * ticks_a_second
  for (delay, team) in presses {
    run(edit contest, delay)
    ticks_left -= delay
    contest.press(team)
  }

  run(edit contest, ticks_left)
  expect contest.phase == :over and contest.rounds.count(round => round.is_over()) == 6
}
