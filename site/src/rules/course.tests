import ./bus { Bus }
import ./ledge { reach, run_up }

test "the teams take turns to climb" {
  expect Leg.all.map(leg => leg.lay_out(1).uphill) == [:red, :blue, :red, :blue, :red, :blue]
}

test "both drivers are offered the same fares, and none is under a rockfall" (leg: Leg, seed: Int) {
  round = leg.lay_out(seed)
  expect round.waiting.count(passenger => passenger.waits_for == :red) >= 3
  for passenger in round.waiting {
    waits_for = passenger.waits_for.map(team => team.rival())
    expect round.waiting.has(Passenger { at: ledge_length - passenger.at, waits_for })
    expect round.ledge.is_clear(passenger.at, :front)
  }
}

type Warning = Int where 0 <= it <= run_up

test "a press anywhere in each run-up dodges everything, from either end" (
  leg: Leg,
  seed: Int,
  team: Team,
  warning: Warning,
) {
  ledge = leg.lay_out(seed).ledge
  var bus = Bus(team)
  while bus.is_racing() {
    if not ledge.is_clear(team.place_after(bus.travelled + warning), bus.side) { bus.plunge() }
    bus.drive(ledge)
  }

  expect bus.snags.is_empty() and not bus.holes.is_empty()
}

test "another pattern moves the obstacles on every ledge" {
  for leg in Leg.all { expect leg.lay_out(12).ledge != leg.lay_out(13).ledge }
}
