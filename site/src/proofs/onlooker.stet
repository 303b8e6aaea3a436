// Someone with a stopwatch, who follows one team's bus through a whole round. They go by what
// they've seen, and know nothing of what the bus or the round remembers.
import ../rules/bus { Team }
import ../rules/ledge { Obstacle, reach }
import ../rules/round { Round }
import ./play { Move, Play, after_a_tick }
import ./promised

pub data Onlooker {
  round: Round,
  team: Team,
  // All that the bus has run into, whether it snagged or squeezed by.
  met: List<Obstacle> = [],
  // The ticks since the one in which the rival was unpicked, until it's rethreaded.
  alone_for: Size = 0,
  // The ticks since the one in which the bus was unpicked, until it's rethreaded.
  out_for: Size = 0,
  // The ticks since the one in which the bus was rethreaded, if it has been.
  back_for: Size? = none,
}

pub fn are_close(round: Round) -> Bool {
  round.red.is_racing()
    and round.blue.is_racing()
    and (round.red.place() - round.blue.place()).abs() < promised.close_gap
}

pub fn Onlooker.is_close(self) -> Bool {
  are_close(@round)
    or (@round.bus(@team.rival()).is_unpicked() and @alone_for < promised.aftermath_ticks)
}

pub fn Onlooker.is_just_rethreaded(self) -> Bool {
  @back_for is some(ticks) and ticks < promised.grace_ticks
}

// What the bus will run into in the next tick, and hasn't before.
pub fn Onlooker.next_met(self) -> Obstacle? {
  (bus, next) = (@round.bus(@team), after_a_tick(@round))
  if not bus.is_racing() or bus.stall > 0 { return none }
  if next.is_nose_to_nose or next.bus(@team).is_unpicked() { return none }
  @round.ledge.obstacles.first_where(obstacle => {
    (obstacle.hazard == :rockfall) == (bus.side == :front)
      and (obstacle.at - bus.place()).abs() < reach
      and not @met.has(obstacle)
  })
}

fn Onlooker.see(edit self, move: Move) {
  match move {
    :press(team) => @round.press(team)
    :tick => {
      was_unpicked = @round.bus(@team).is_unpicked()
      if @next_met() is some(obstacle) { @met.push(obstacle) }
      if @round.bus(@team.rival()).is_unpicked() { @alone_for += 1 }
      if was_unpicked { @out_for += 1 }
      if @back_for is some(ticks) { @back_for = ticks + 1 }
      @round.tick()
      if was_unpicked and not @round.bus(@team).is_unpicked() { @back_for = 0 }
    }
  }
}

pub fn watch(play: Play, team: Team) -> Onlooker {
  claim result.team == team and agrees_on_obstacles(result)
  claim agrees_on_unpicking(result) and agrees_on_grace(result)

  var onlooker = Onlooker { round: play.start(), team }
  for move in play.moves {
    invariant onlooker.team == team and agrees_on_obstacles(onlooker)
    invariant agrees_on_unpicking(onlooker)
    invariant agrees_on_grace(onlooker)

    onlooker.see(move)
  }

  onlooker
}

spec fn agrees_on_obstacles(onlooker: Onlooker) -> Bool {
  bus = onlooker.round.bus(onlooker.team)
  every obstacle: Obstacle {
    onlooker.met.has(obstacle) == (bus.snags.has(obstacle) or bus.squeezes.has(obstacle))
  }
}

// Only one of the two stopwatches ever runs, since only one bus can be unpicked.
spec fn agrees_on_unpicking(onlooker: Onlooker) -> Bool {
  (bus, rival) = (onlooker.round.bus(onlooker.team), onlooker.round.bus(onlooker.team.rival()))
  onlooker.out_for == (if bus.fate is :intact { 0 } else { onlooker.round.unpicked_for })
    and onlooker.alone_for == (if rival.fate is :intact { 0 } else { onlooker.round.unpicked_for })
}

spec fn agrees_on_grace(onlooker: Onlooker) -> Bool {
  bus = onlooker.round.bus(onlooker.team)
  is_back = bus.fate is :rethreaded(_)
  ticks = onlooker.back_for else return not is_back and bus.grace == 0
  is_back
    and (bus.has_arrived() or bus.grace == max(promised.grace_ticks - ticks, 0))
    and (bus.stall == 0 or ticks >= promised.grace_ticks)
}
