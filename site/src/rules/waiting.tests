// Presses that are made while the buses stand nose to nose.
import ./bus { Team, bus_length }
import ./ledge { Ledge }
import ./racing { Race }
import ./round { Round }

// Red gives up right of way just before the meeting, and the buses wait from tick 946. These
// presses are added.
fn after_red_yields(red: List<Int> = [], blue: List<Int> = [], first: Team = :red) -> List<Round> {
  Race {
    leg: :meadow,
    timing: :ticks,
    red: [340, 550, 930, 931] + red,
    blue: [340, 584] + blue,
    first,
  }.rounds()
}

fn unpicking(rounds: [Round]) -> (Team, Int)? {
  round = try rounds.first_where(it => it.red.is_unpicked() or it.blue.is_unpicked())
  (if round.red.is_unpicked() { Team.red } else { Team.blue }, round.clock)
}

fn takings(rounds: [Round]) -> (Int, Int)? {
  rounds.last().map(it => (it.red.fares, it.blue.fares))
}

test "when both press in one frame of a wait, the bus that loses right of way has 0.6 seconds" {
  first = each(Team.red, Team.blue)
  rounds = after_red_yields(red: [1048], blue: [1048], first: first)
  expect rounds.find_where(it => it.is_nose_to_nose) == 946
  expect rounds[946..1049].all(it => it.must_give_way(:red))
  expect rounds[1049..1169].all(it => it.is_nose_to_nose and it.must_give_way(:blue))
  expect unpicking(rounds) == (Team.blue, 1169)

  ducked = after_red_yields(red: [1048], blue: [1048, 1108], first: first)
  expect unpicking(ducked) is none and takings(ducked) == (5, 9)
}

test "a wait with no press in it runs out, and presses a tick apart begin a new one" {
  expect unpicking(after_red_yields()) == (Team.red, 1051)
  expect takings(after_red_yields()) == (3, 9)
  expect unpicking(after_red_yields(red: [1048], blue: [1049])) == (Team.blue, 1170)
}

// Both come up to the meeting with a tick's worth of stitch. After that, whoever has right of way
// dives and pops up again each time that the wait is about to run out.
test "the longest wait is a tick short of 1.8 seconds" {
  uphill = each(Team.red, Team.blue)
  var round = Round(Ledge(), uphill, [])
  while round.gap() >= bus_length {
    for team in [uphill.rival(), uphill.rival(), uphill, uphill] { round.press(team) }
    round.tick()
  }

  var holders = List<Team>()
  while round.may_yet_meet() {
    holder = round.right_of_way()
    if round.notice == 0 {
      for _ in 0..2 { round.press(holder) }
    }

    round.tick()
    if round.is_nose_to_nose { holders.push(round.right_of_way()) }
  }

  expect holders
    == List.filled(119, uphill) + List.filled(120, uphill.rival()) + List.filled(120, uphill)
  expect round.bus(uphill.rival()).is_unpicked()
}
