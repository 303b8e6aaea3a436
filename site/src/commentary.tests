import ./rules/contest { Seats }
import ./rules/driver
import ./rules/racing { meadow }

fn played_out(seats: Seats) -> Contest {
  var contest = Contest(12, seats)
  while contest.phase != :over { contest.tick() }
  contest
}

test "the verdict names a computer that wins, and puts its score first" {
  contest = played_out(Seats { blue: :bobbin })
  expect verdict(contest) == "Mme Bobbin wins, {contest.score(:blue)} to {contest.score(:red)}"
}

test "the verdict speaks to a person who wins alone" {
  var contest = Contest(12, Seats { blue: :mabel })
  while contest.phase != :over {
    if driver.Driver.bobbin.presses(contest.round(), :red, 1) { contest.press(:red) }
    contest.tick()
  }

  expect verdict(contest) == "You win, {contest.score(:red)} to {contest.score(:blue)}"
}

expect verdict(Contest(12, Seats {})) == "A tie, at 0 each"

test "the scorecard gives a rethreaded bus's fares" {
  contest = meadow().moments().pop() else panic("a race takes time")
  expect scorecard(contest)[0]
    == ScoreLine { ledge: "Goat Meadow", red: "12", blue: "5 (unpicked)" }
}
