import ./rules/contest { Seats }

fn played_out(seats: Seats) -> Contest {
  var contest = Contest(12, seats)
  while contest.phase != :over { contest.tick() }
  contest
}

test "the verdict names a computer that wins, and puts its score first" {
  contest = played_out(Seats { blue: :bobbin })
  expect verdict(contest) == "Mme Bobbin wins, {contest.score(:blue)} to {contest.score(:red)}"
}

expect verdict(Contest(12, Seats {})) == "A tie, at 0 each"
