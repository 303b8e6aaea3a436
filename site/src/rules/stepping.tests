// How the tests of the rules set up a round by hand, and step it on.
import ./bus { Team }
import ./ledge { Ledge }
import ./passenger { Passenger }
import ./round { Round }

pub fn open_road(uphill: Team, waiting: List<Passenger> = []) -> Round {
  Round(Ledge(), uphill, waiting)
}

pub fn run_until_gap(edit round: Round, gap: Int) {
  while round.gap() > gap and not round.is_over() { round.tick() }
}

pub fn run_out(edit round: Round) {
  while not round.is_over() { round.tick() }
}

pub fn unpicked(round: Round) -> List<Team> {
  Team.all.filter(team => round.bus(team).fate is not :intact)
}

pub fn run(edit round: Round, ticks: Int) {
  for _ in 0..ticks { round.tick() }
}

// Red dawdles on the front, over a knot that reaches from 17,800 to 22,200, until the buses are
// this near. Blue will cross that knot on the front too.
pub fn over_a_knot(gap: Int) -> Round {
  var ledge = Ledge()
  expect ledge.add_pair(20_000, :knot)
  var round = Round(ledge, :red, [])
  while round.gap() >= gap {
    for _ in 0..2 { round.press(:red) }
    round.tick()
  }

  round
}
