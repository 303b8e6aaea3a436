// When the buses wait nose to nose, and for how long.
import ./bus { Team, bus_length }
import ./course { Leg }
import ./racing { Race, ambushed_by_red }
import ./round { Round }
import ./stepping { open_road, over_a_knot, run, run_out, run_until_gap, unpicked }

// Red dawdles, and dives into a knot just before the buses are close. It's still stalled when blue
// dives right in front of it. Red has the tie, but blue takes right of way as soon as it moves off.
fn snagged_in_front_of_blue() -> Round {
  var round = over_a_knot(7301)
  round.press(:red)
  run_until_gap(edit round, bus_length + 100)
  round.press(:blue)
  expect round.red.stall > 0 and round.right_of_way() == :red
  round
}

test "a driver who loses right of way at the last instant has time to give way" {
  gives_way = each(true, false)
  var round = snagged_in_front_of_blue()
  while not round.must_give_way(:red) and not round.is_over() { round.tick() }
  expect round.gap() < bus_length + 1000
  for _ in 0..100 { round.tick() }
  expect round.red.is_racing() and round.gap() > bus_length - 100
  if gives_way { round.press(:red) }
  run_out(edit round)
  expect unpicked(round) == if gives_way { [] } else { [:red] }
}

test "a driver who loses right of way at the last instant is unpicked 0.6 seconds later" {
  var round = snagged_in_front_of_blue()
  while not round.must_give_way(:red) and not round.is_over() { round.tick() }
  run(edit round, 120)
  expect round.red.is_racing()
  round.tick()
  expect round.red.is_unpicked()
}

test "a snagged bus has 0.6 seconds to give way to a rival who comes through beside it" {
  gives_way = each(true, false)
  ambush = ambushed_by_red()
  expect ambush.blue.stall > 0 and ambush.gap().abs() < bus_length and ambush.must_give_way(:blue)

  var round = copy ambush
  run(edit round, 120)
  expect round.red == ambush.red and round.blue == ambush.blue
  if gives_way { round.press(:blue) }
  round.tick()
  expect round.blue.is_unpicked() == not gives_way
  run_out(edit round)
  expect unpicked(round) == if gives_way { [] } else { [:blue] }
}

test "two presses at once don't stretch a wait, if right of way stays where it is" {
  pair = each([Team.red, :red], [Team.blue, :blue], [Team.red, :blue], [Team.blue, :red])
  var round = ambushed_by_red()
  for _ in 0..120 {
    round.tick()
    for team in pair { round.press(team) }
  }

  expect round.blue.is_racing()
  round.tick()
  expect round.blue.is_unpicked()
}

test "a rival who goes away and comes back gives the whole warning again" {
  var round = ambushed_by_red()
  run(edit round, 119)
  round.press(:red)
  round.tick()
  round.press(:red)
  run(edit round, 120)
  expect round.blue.is_racing()
  round.tick()
  expect round.blue.is_unpicked()
}

test "a bus that pops up under its rival gets no wait, unless it had right of way" {
  (uphill, wait) = each((Team.red, 0), (Team.blue, 120))
  var round = open_road(uphill)
  round.press(:blue)
  run_until_gap(edit round, 1000)
  round.press(:blue)
  run(edit round, wait)
  expect round.blue.is_racing()
  round.tick()
  expect round.blue.is_unpicked()
}

// Both pass under the Pocket's rockfalls. Blue pops up first, and so red flies the gold pennant.
test "a bus that pops up with right of way, and so loses it, has 0.6 seconds to see that" {
  gives_way = each(true, false)
  var round = Leg.pocket.lay_out(12)
  run_until_gap(edit round, 24_000)
  for team in Team.all { round.press(team) }
  run_until_gap(edit round, 10_400)
  round.press(:blue)
  run_until_gap(edit round, 3500)
  expect round.right_of_way() == :red

  round.press(:red)
  run(edit round, 120)
  expect round.must_give_way(:red)
  if gives_way { round.press(:red) }
  round.tick()
  expect round.red.is_unpicked() == not gives_way
}

test "a bus that ducks just after its rival did has 0.6 seconds to duck again" {
  var round = open_road(:red)
  run_until_gap(edit round, bus_length)
  round.press(:red)
  round.tick()
  expect round.right_of_way() == :blue

  round.press(:blue)
  run(edit round, 120)
  expect round.must_give_way(:blue)
  round.tick()
  expect round.blue.is_unpicked()
}

// Red gives up right of way just before the meeting, and the buses wait from tick 946. These
// presses are added.
fn after_red_yields(red: List<Int> = [], blue: List<Int> = [], first: Team = :red) -> List<Round> {
  Race {
    leg: :meadow,
    timing: :ticks,
    red: [340, 550, 930, 931] + red,
    blue: [340, 584] + blue,
    first,
  }.rounds()
}

fn unpicking(rounds: [Round]) -> (Team, Int)? {
  round = try rounds.first_where(it => it.red.is_unpicked() or it.blue.is_unpicked())
  (if round.red.is_unpicked() { Team.red } else { Team.blue }, round.clock)
}

fn takings(rounds: [Round]) -> (Int, Int)? {
  rounds.last().map(it => (it.red.fares, it.blue.fares))
}

test "when both press in one frame of a wait, the bus that loses right of way has 0.6 seconds" {
  first = each(Team.red, Team.blue)
  rounds = after_red_yields(red: [1048], blue: [1048], first: first)
  expect rounds.find_where(it => it.is_nose_to_nose) == 946
  expect rounds[946..1049].all(it => it.must_give_way(:red))
  expect rounds[1049..1169].all(it => it.is_nose_to_nose and it.must_give_way(:blue))
  expect unpicking(rounds) == (Team.blue, 1169)

  ducked = after_red_yields(red: [1048], blue: [1048, 1108], first: first)
  expect unpicking(ducked) is none and takings(ducked) == (5, 9)
}

test "a wait with no press in it runs out, and presses a tick apart begin a new one" {
  expect unpicking(after_red_yields()) == (Team.red, 1051)
  expect takings(after_red_yields()) == (3, 9)
  expect unpicking(after_red_yields(red: [1048], blue: [1049])) == (Team.blue, 1170)
}

// Both come up to the meeting with a tick's worth of stitch. After that, whoever has right of way
// dives and pops up again each time that the wait is about to run out.
test "the longest wait is a tick short of 1.8 seconds" {
  uphill = each(Team.red, Team.blue)
  var round = open_road(uphill)
  while round.gap() >= bus_length {
    for team in [uphill.rival(), uphill.rival(), uphill, uphill] { round.press(team) }
    round.tick()
  }

  var holders = List<Team>()
  while round.may_yet_meet() {
    holder = round.right_of_way()
    if round.notice == 0 {
      for _ in 0..2 { round.press(holder) }
    }

    round.tick()
    if round.is_nose_to_nose { holders.push(round.right_of_way()) }
  }

  expect holders
    == List.filled(119, uphill) + List.filled(120, uphill.rival()) + List.filled(120, uphill)
  expect round.bus(uphill.rival()).is_unpicked()
}
