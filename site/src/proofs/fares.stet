// In a tick, fares come only from passengers. tips.stet has those that come from a press.
import ../rules/bus { Bus, Team }
import ../rules/ledge { one_stitch }
import ../rules/passenger { Passenger }
import ../rules/round { Round }
import ./play { after_a_tick }

pub proof fn nobody_boards_on_the_back(round: Round, team: Team) {
  require round.bus(team).side == :back
  claim after_a_tick(round).bus(team).fares <= round.bus(team).fares
}

// What a passenger would pay this bus, if it's on the front and within a stitch of them.
spec fn offer(passenger: Passenger, bus: Bus) -> Int {
  if bus.side == :back or (passenger.at - bus.place()).abs() > one_stitch { return 0 }
  match passenger.waits_for {
    some(team) => if team == bus.team { 1 } else { 0 }
    none => 2
  }
}

pub proof fn a_bus_gains_only_what_a_passenger_offers(round: Round, team: Team) {
  spec now = after_a_tick(round).bus(team)
  spec gain = now.fares - round.bus(team).fares

  require gain > 0

  // A snag in the same tick can spill some of it.
  claim any passenger in round.waiting {
    offer(passenger, now) == gain
      or (offer(passenger, now) > gain and now.stall > round.bus(team).stall)
  }
}

spec fn fares_in_play(round: Round) -> Int {
  round.red.fares + round.blue.fares + round.waiting.sum(passenger => passenger.fare())
}

// So nobody pays twice, or pays both buses.
pub proof fn fares_come_only_from_passengers_who_leave_the_queue(round: Round) {
  claim fares_in_play(after_a_tick(round)) <= fares_in_play(round)
}
