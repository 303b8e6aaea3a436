// When an unpicked bus is rethreaded, and what it's spared afterward.
import ../rules/bus { Team, bus_length }
import ../rules/round { Round }
import ./play { Move, Play, after_a_tick }
import ./promised

pub proof fn a_bus_is_rethreaded_as_soon_as_it_may_be(play: Play, team: Team) {
  spec mender = follow(play, team)
  spec next = after_a_tick(mender.round)
  spec (was, now) = (mender.round.bus(team), next.bus(team))

  require was.is_unpicked

  claim now.is_racing()
    == (mender.out_for + 1 >= promised.rethreading_ticks and is_out_of_the_way(next, team.rival()))
  claim now.travelled == was.travelled and now.fares == 0
  claim if now.is_racing() { now.side == :front and now.stitch == 0 and now.stall == 0 }
}

pub proof fn a_rethreaded_bus_never_meets_its_rival_again(play: Play, team: Team) {
  spec mender = follow(play, team)
  spec next = after_a_tick(mender.round)

  require mender.back_for is not none

  claim is_out_of_the_way(mender.round, team.rival()) and not mender.round.may_yet_meet()
  claim not (next.is_nose_to_nose or next.red.is_unpicked or next.blue.is_unpicked)
}

pub proof fn a_rethreaded_driver_has_time_to_look_ahead(play: Play, team: Team) {
  spec mender = follow(play, team)
  spec (was, now) = (mender.round.bus(team), after_a_tick(mender.round).bus(team))

  require mender.back_for is some(ticks) and ticks < promised.grace_ticks

  claim now.stall == 0 and now.snags == was.snags and now.fares >= was.fares
}

fn is_out_of_the_way(round: Round, rival: Team) -> Bool {
  round.red.place() >= round.blue.place() + bus_length or round.bus(rival).has_arrived()
}

// Someone with a stopwatch, who follows one team's bus and knows nothing of the round's countdowns.
data Mender {
  round: Round,
  team: Team,
  // The ticks since the one in which the bus was unpicked, until it's rethreaded.
  out_for: Size = 0,
  // The ticks since the one in which it was rethreaded, if it has been.
  back_for: Size? = none,
}

fn Mender.see(edit self, move: Move) {
  match move {
    :press(team) => @round.press(team)
    :tick => {
      was_unpicked = @round.bus(@team).is_unpicked
      if was_unpicked { @out_for += 1 }
      if @back_for is some(ticks) { @back_for = ticks + 1 }
      @round.tick()
      if was_unpicked and not @round.bus(@team).is_unpicked { @back_for = 0 }
    }
  }
}

fn follow(play: Play, team: Team) -> Mender {
  claim result.team == team and keeps_time(result)

  var mender = Mender { round: play.start(), team }
  for move in play.moves {
    invariant mender.team == team and keeps_time(mender)

    mender.see(move)
  }

  mender
}

spec fn keeps_time(mender: Mender) -> Bool {
  bus = mender.round.bus(mender.team)
  if bus.unpicked_at is none { return mender.out_for == 0 and mender.back_for is none }
  match mender.back_for {
    none => bus.is_unpicked
      and mender.round.rethreading == max(promised.rethreading_ticks - mender.out_for, 0)
    some(ticks) => {
      is_spared =
        bus.stall == 0 and (bus.has_arrived() or bus.grace == promised.grace_ticks - ticks)
      not bus.is_unpicked and (is_spared or ticks >= promised.grace_ticks)
    }
  }
}
