import ./ledge { middle }
import ./stepping { open_road, run_out, run_until_gap, unpicked }

test "when nobody presses, the bus that's climbing has right of way" {
  uphill = each(Team.red, Team.blue)
  var round = open_road(uphill, [Passenger { at: middle }])
  expect round.must_give_way(uphill.rival()) and not round.must_give_way(uphill)
  run_out(edit round)
  expect round.bus(uphill).has_arrived() and round.bus(uphill).fares == 2
  expect unpicked(round) == [uphill.rival()]
}

test "on the back, the bus that dived later is unpicked and loses its fares" {
  var round = open_road(:red, [Passenger { at: 2000, waits_for: :red }])
  round.press(:blue)
  run_until_gap(edit round, 40_000)
  round.press(:red)
  expect round.red.fares == 1 and round.right_of_way() == :blue
  run_out(edit round)
  expect unpicked(round) == [:red] and round.red.fares == 0 and round.blue.has_arrived()
}

test "a dive at the last moment passes safely, and leaves the fare to the rival" {
  var round = open_road(:red, [Passenger { at: middle }])
  run_until_gap(edit round, 3599)
  round.press(:blue)
  run_out(edit round)
  expect unpicked(round) == []
  expect (round.red.fares, round.blue.fares) == (2, 0)
}

test "popping up under the rival is a meeting, and popping up behind it isn't" {
  (gap, is_unpicked) = each((0, true), (-3400, true), (-3600, false))
  var round = open_road(:blue)
  round.press(:blue)
  run_until_gap(edit round, gap)
  round.press(:blue)
  run_out(edit round)
  expect unpicked(round) == if is_unpicked { [:blue] } else { [] }
}

test "a passenger in a team's colour lets the other bus go by" {
  var round = open_road(:red, [Passenger { at: 9000, waits_for: :blue }])
  run_until_gap(edit round, 10_000)
  round.press(:red)
  run_out(edit round)
  expect (round.red.fares, round.blue.fares) == (0, 1) and round.waiting.is_empty()
}

test "a bus on the back picks nobody up" {
  var round = open_road(:red, [Passenger { at: 9000, waits_for: :red }])
  round.press(:red)
  run_out(edit round)
  expect round.red.fares == 0 and round.waiting.size == 1
}
