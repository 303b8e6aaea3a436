import ./course { Leg }
import ./ledge { middle }
import ./racing { ambushed_by_red }

fn open_road(uphill: Team, waiting: List<Passenger> = []) -> Round {
  Round(Ledge(), uphill, waiting)
}

fn run_until_gap(edit round: Round, gap: Int) {
  while round.gap() > gap and not round.is_over() { round.tick() }
}

fn run_out(edit round: Round) {
  while not round.is_over() { round.tick() }
}

fn unpicked(round: Round) -> List<Team> {
  Team.all.filter(team => round.bus(team).fate is not :intact)
}

test "when nobody presses, the bus that's climbing has right of way" {
  uphill = each(Team.red, Team.blue)
  var round = open_road(uphill, [Passenger { at: middle }])
  expect round.must_give_way(uphill.rival()) and not round.must_give_way(uphill)
  run_out(edit round)
  expect round.bus(uphill).has_arrived() and round.bus(uphill).fares == 2
  expect unpicked(round) == [uphill.rival()]
}

test "on the back, the bus that dived later is unpicked and loses its fares" {
  var round = open_road(:red, [Passenger { at: 2000, waits_for: :red }])
  round.press(:blue)
  run_until_gap(edit round, 40_000)
  round.press(:red)
  expect round.red.fares == 1 and round.right_of_way() == :blue
  run_out(edit round)
  expect unpicked(round) == [:red] and round.red.fares == 0 and round.blue.has_arrived()
}

test "a dive at the last moment passes safely, and leaves the fare to the rival" {
  var round = open_road(:red, [Passenger { at: middle }])
  run_until_gap(edit round, 3599)
  round.press(:blue)
  run_out(edit round)
  expect unpicked(round) == []
  expect (round.red.fares, round.blue.fares) == (2, 0)
}

test "popping up under the rival is a meeting, and popping up behind it isn't" {
  (gap, is_unpicked) = each((0, true), (-3400, true), (-3600, false))
  var round = open_road(:blue)
  round.press(:blue)
  run_until_gap(edit round, gap)
  round.press(:blue)
  run_out(edit round)
  expect unpicked(round) == if is_unpicked { [:blue] } else { [] }
}

test "a passenger in a team's colour lets the other bus go by" {
  var round = open_road(:red, [Passenger { at: 9000, waits_for: :blue }])
  run_until_gap(edit round, 10_000)
  round.press(:red)
  run_out(edit round)
  expect (round.red.fares, round.blue.fares) == (0, 1) and round.waiting.is_empty()
}

test "a bus on the back picks nobody up" {
  var round = open_road(:red, [Passenger { at: 9000, waits_for: :red }])
  round.press(:red)
  run_out(edit round)
  expect round.red.fares == 0 and round.waiting.size == 1
}

// Red dawdles, and dives into a knot just before the buses are close. It's still stalled when blue
// dives right in front of it. Red has the tie, but blue takes right of way as soon as it moves off.
fn snagged_in_front_of_blue() -> Round {
  var ledge = Ledge()
  _ = ledge.add_pair(20_000, :knot)
  var round = Round(ledge, :red, [])
  while round.gap() > 7300 {
    for _ in 0..2 { round.press(:red) }
    round.tick()
  }

  round.press(:red)
  run_until_gap(edit round, bus_length + 100)
  round.press(:blue)
  expect round.red.stall > 0 and round.right_of_way() == :red
  round
}

test "a driver who loses right of way at the last instant has time to give way" {
  gives_way = each(true, false)
  var round = snagged_in_front_of_blue()
  while not round.must_give_way(:red) and not round.is_over() { round.tick() }
  expect round.gap() < bus_length + 1000
  for _ in 0..100 { round.tick() }
  expect round.red.is_racing() and round.gap() > bus_length - 100
  if gives_way { round.press(:red) }
  run_out(edit round)
  expect unpicked(round) == if gives_way { [] } else { [:red] }
}

fn run(edit round: Round, ticks: Int) {
  for _ in 0..ticks { round.tick() }
}

test "a snagged bus has 0.6 seconds to give way to a rival who comes through beside it" {
  gives_way = each(true, false)
  ambush = ambushed_by_red()
  expect ambush.blue.stall > 0 and ambush.gap().abs() < bus_length and ambush.must_give_way(:blue)

  var round = copy ambush
  run(edit round, 120)
  expect round.red == ambush.red and round.blue == ambush.blue
  if gives_way { round.press(:blue) }
  round.tick()
  expect round.blue.is_unpicked() == not gives_way
  run_out(edit round)
  expect unpicked(round) == if gives_way { [] } else { [:blue] }
}

test "two presses at once don't stretch a wait, if right of way stays where it is" {
  pair = each([Team.red, :red], [Team.blue, :blue], [Team.red, :blue], [Team.blue, :red])
  var round = ambushed_by_red()
  for _ in 0..120 {
    round.tick()
    for team in pair { round.press(team) }
  }

  expect round.blue.is_racing()
  round.tick()
  expect round.blue.is_unpicked()
}

test "a rival who goes away and comes back gives the whole warning again" {
  var round = ambushed_by_red()
  run(edit round, 119)
  round.press(:red)
  round.tick()
  round.press(:red)
  run(edit round, 120)
  expect round.blue.is_racing()
  round.tick()
  expect round.blue.is_unpicked()
}

test "a bus that pops up under its rival gets no wait, unless it had right of way" {
  (uphill, wait) = each((Team.red, 0), (Team.blue, 120))
  var round = open_road(uphill)
  round.press(:blue)
  run_until_gap(edit round, 1000)
  round.press(:blue)
  run(edit round, wait)
  expect round.blue.is_racing()
  round.tick()
  expect round.blue.is_unpicked()
}

test "a driver who loses right of way at the last instant is unpicked 0.6 seconds later" {
  var round = snagged_in_front_of_blue()
  while not round.must_give_way(:red) and not round.is_over() { round.tick() }
  run(edit round, 120)
  expect round.red.is_racing()
  round.tick()
  expect round.red.is_unpicked()
}

// Both pass under the Pocket's rockfalls. Blue pops up first, and so red flies the gold pennant.
test "a bus that pops up with right of way, and so loses it, has 0.6 seconds to see that" {
  gives_way = each(true, false)
  var round = Leg.pocket.lay_out(12)
  run_until_gap(edit round, 24_000)
  for team in Team.all { round.press(team) }
  run_until_gap(edit round, 10_400)
  round.press(:blue)
  run_until_gap(edit round, 3500)
  expect round.right_of_way() == :red

  round.press(:red)
  run(edit round, 120)
  expect round.must_give_way(:red)
  if gives_way { round.press(:red) }
  round.tick()
  expect round.red.is_unpicked() == not gives_way
}

test "a bus that ducks just after its rival did has 0.6 seconds to duck again" {
  var round = open_road(:red)
  run_until_gap(edit round, bus_length)
  round.press(:red)
  round.tick()
  expect round.right_of_way() == :blue

  round.press(:blue)
  run(edit round, 120)
  expect round.must_give_way(:blue)
  round.tick()
  expect round.blue.is_unpicked()
}
