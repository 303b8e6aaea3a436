// Who has right of way, and who is unpicked when the buses meet.
import ../rules/bus { Team, bus_length }
import ../rules/round { Round }
import ./play { after_a_tick }
import ./promised

fn gets_unpicked(round: Round, team: Team) -> Bool {
  not round.bus(team).is_unpicked() and after_a_tick(round).bus(team).is_unpicked()
}

pub proof fn opposite_sides_pass_safely(round: Round, team: Team) {
  require round.red.side != round.blue.side
  claim not gets_unpicked(round, team)
  claim if round.ledge.is_clear(round.bus(team).place(), round.bus(team).side) {
    after_a_tick(round).bus(team).fares >= round.bus(team).fares
  }
}

pub proof fn the_longer_stitch_wins_a_meeting(round: Round, winner: Team) {
  require round.red.is_racing() and round.blue.is_racing() and round.red.side == round.blue.side
  require (round.red.place() - round.blue.place()).abs() < bus_length
  require round.bus(winner).stitch > round.bus(winner.rival()).stitch
    or (round.red.stitch == round.blue.stitch and winner == round.uphill)
  claim not gets_unpicked(round, winner)
  claim if round.notice == 0 {
    gets_unpicked(round, winner.rival()) and after_a_tick(round).bus(winner.rival()).fares == 0
  } else {
    after_a_tick(round).red == round.red
      and after_a_tick(round).blue == round.blue
      and after_a_tick(round).notice < round.notice
  }
}

// The page shows right of way for as long as `may_yet_meet`, and warns the bus that
// `must_give_way`.
pub proof fn the_signs_apply_until_the_buses_are_past(round: Round, team: Team) {
  spec (bus, rival) = (round.bus(team), round.bus(team.rival()))
  spec are_past = round.red.place() >= round.blue.place() + bus_length
  spec is_shorter =
    bus.stitch < rival.stitch or (bus.stitch == rival.stitch and team != round.uphill)
  claim round.may_yet_meet() == (bus.is_racing() and rival.is_racing() and not are_past)
  claim round.must_give_way(team)
    == (round.may_yet_meet() and bus.side == rival.side and is_shorter)
}

// waits.stet says how long the warning has lasted by then.
pub proof fn only_a_touching_bus_that_must_give_way_is_unpicked(round: Round, team: Team) {
  require gets_unpicked(round, team)
  claim round.must_give_way(team) and round.right_of_way() == team.rival()
  claim (round.red.place() - round.blue.place()).abs() < bus_length
}

// Buses can't jump past each other between two ticks, and so miss a meeting.
pub proof fn buses_touch_before_they_cross(round: Round) {
  require round.gap() >= bus_length
  claim after_a_tick(round).gap() > 0
}

// A driver who has right of way keeps it until they press their button, snag or arrive.
pub proof fn right_of_way_never_slips_away(round: Round, holder: Team) {
  require holder == round.right_of_way() and round.bus(holder).stall == 0
  require after_a_tick(round).bus(holder).stall == 0
  require round.bus(holder).is_racing() and after_a_tick(round).bus(holder).is_racing()
  claim after_a_tick(round).right_of_way() == holder
}

// If right of way changes hands with no press, 0.6 seconds pass before anyone is unpicked.
pub proof fn a_change_of_hands_gives_notice(round: Round, team: Team) {
  claim if after_a_tick(round).right_of_way() != round.right_of_way() {
    after_a_tick(round).notice >= promised.notice_ticks
  } else {
    after_a_tick(round).notice >= round.notice - 1
  }

  claim if round.notice > 0 { not gets_unpicked(round, team) }
}
