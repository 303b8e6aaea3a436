// When an unpicked bus is rethreaded, and what it's spared afterward.
import ../rules/bus { Team, bus_length }
import ../rules/round { Round }
import ./onlooker { watch }
import ./play { Play, after_a_tick }
import ./promised

pub proof fn a_bus_is_rethreaded_as_soon_as_it_may_be(play: Play, team: Team) {
  spec onlooker = watch(play, team)
  spec next = after_a_tick(onlooker.round)
  spec (was, now) = (onlooker.round.bus(team), next.bus(team))

  require was.is_unpicked()

  claim now.is_racing()
    == (onlooker.out_for + 1 >= promised.rethreading_ticks
      and is_out_of_the_way(next, team.rival()))
  claim now.travelled == was.travelled and now.fares == 0
  claim if now.is_racing() { now.side == :front and now.stitch == 0 and now.stall == 0 }
}

pub proof fn a_rethreaded_bus_never_meets_its_rival_again(play: Play, team: Team) {
  spec onlooker = watch(play, team)
  spec next = after_a_tick(onlooker.round)

  require onlooker.back_for is not none

  claim is_out_of_the_way(onlooker.round, team.rival()) and not onlooker.round.may_yet_meet()
  claim not (next.is_nose_to_nose or next.red.is_unpicked() or next.blue.is_unpicked())
}

pub proof fn a_rethreaded_driver_has_time_to_look_ahead(play: Play, team: Team) {
  spec onlooker = watch(play, team)
  spec (was, now) = (onlooker.round.bus(team), after_a_tick(onlooker.round).bus(team))

  require onlooker.is_just_rethreaded()

  claim now.stall == 0 and now.snags == was.snags and now.fares >= was.fares
}

fn is_out_of_the_way(round: Round, rival: Team) -> Bool {
  round.red.place() >= round.blue.place() + bus_length or round.bus(rival).has_arrived()
}
