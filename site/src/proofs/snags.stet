// When a bus snags and when it squeezes by, so that a driver never has to choose between a snag and
// being unpicked.
import ../rules/bus { Bus, Team }
import ../rules/ledge { Obstacle, ledge_length, reach }
import ../rules/round { Round }
import ./play { Move, Play, after_a_tick }
import ./promised

// Near its rival, a bus that keeps to the other side of the cloth comes to no harm, whatever's
// there.
pub proof fn keeping_out_of_the_way_is_safe(round: Round, team: Team) {
  require are_close(round) and round.red.side != round.blue.side
  claim is_unharmed(round.bus(team), after_a_tick(round).bus(team))
}

// Rockfalls snag a bus on the front, and knots one on the back, unless it's close to its rival, has
// just been rethreaded, or has run into that one before. Nothing else in a tick holds it up or
// costs it anything, apart from a stall that has begun, a wait nose to nose, and being unpicked.
pub proof fn a_bus_snags_just_when_it_had_room_to_dodge(play: Play, team: Team) {
  spec onlooker = watch(play, team)
  spec next = after_a_tick(onlooker.round)
  spec (was, now) = (onlooker.round.bus(team), next.bus(team))

  require was.is_racing() and not now.is_unpicked

  claim if next.is_nose_to_nose {
    now == was
  } else if onlooker.next_met() is not none and not onlooker.is_excused() {
    now.stall > 0 and now.stitch == 0 and now.travelled == was.travelled
  } else {
    step = if was.stall > 0 { 0 } else { min(was.speed(), ledge_length - was.travelled) }
    is_unharmed(was, now) and now.travelled == was.travelled + step
  }

  // The page marks a squeeze whenever this count goes up.
  spec is_squeeze = onlooker.next_met() is not none and onlooker.is_excused()
  claim now.squeezes.size == was.squeezes.size + if is_squeeze { 1 } else { 0 }
}

spec fn is_unharmed(was: Bus, now: Bus) -> Bool {
  not now.is_unpicked
    and now.snags == was.snags
    and now.fares >= was.fares
    and now.stitch - was.stitch == now.travelled - was.travelled
    and now.stall == max(was.stall - 1, 0)
}

fn are_close(round: Round) -> Bool {
  round.red.is_racing()
    and round.blue.is_racing()
    and (round.red.place() - round.blue.place()).abs() < promised.close_gap
}

// Someone who follows one team's bus, and goes by what they've seen and not by what it remembers.
data Onlooker {
  round: Round,
  team: Team,
  // All that the bus has run into, whether it snagged or squeezed by.
  met: List<Obstacle> = [],
  // The ticks since the one in which the rival was unpicked.
  alone_for: Size = 0,
  // The ticks since the one in which the bus was rethreaded, if it has been.
  back_for: Size? = none,
}

fn Onlooker.is_excused(self) -> Bool {
  @is_close() or (@back_for is some(ticks) and ticks < promised.grace_ticks)
}

fn Onlooker.is_close(self) -> Bool {
  are_close(@round)
    or (@round.bus(@team.rival()).is_unpicked and @alone_for < promised.aftermath_ticks)
}

// What the bus will run into in the next tick, and hasn't before.
fn Onlooker.next_met(self) -> Obstacle? {
  (bus, next) = (@round.bus(@team), after_a_tick(@round))
  if not bus.is_racing() or bus.stall > 0 { return none }
  if next.is_nose_to_nose or next.bus(@team).is_unpicked { return none }
  @round.ledge.obstacles.first_where(obstacle => {
    (obstacle.hazard == :rockfall) == (bus.side == :front)
      and (obstacle.at - bus.place()).abs() < reach
      and not @met.has(obstacle)
  })
}

fn Onlooker.see(edit self, move: Move) {
  match move {
    :press(team) => @round.press(team)
    :tick => {
      if @next_met() is some(obstacle) { @met.push(obstacle) }
      if @round.bus(@team.rival()).is_unpicked { @alone_for += 1 }
      if @back_for is some(ticks) { @back_for = ticks + 1 }
      was_unpicked = @round.bus(@team).is_unpicked
      @round.tick()
      if was_unpicked and not @round.bus(@team).is_unpicked { @back_for = 0 }
    }
  }
}

fn watch(play: Play, team: Team) -> Onlooker {
  claim result.team == team and agrees_with_round(result) and agrees_on_grace(result)

  var onlooker = Onlooker { round: play.start(), team }
  for move in play.moves {
    invariant onlooker.team == team and agrees_with_round(onlooker)
    invariant agrees_on_grace(onlooker)

    onlooker.see(move)
  }

  onlooker
}

spec fn agrees_with_round(onlooker: Onlooker) -> Bool {
  (bus, rival) = (onlooker.round.bus(onlooker.team), onlooker.round.bus(onlooker.team.rival()))
  owed = if rival.is_unpicked { max(promised.aftermath_ticks - onlooker.alone_for, 0) } else { 0 }
  (rival.unpicked_at is not none or onlooker.alone_for == 0)
    and (bus.is_unpicked or onlooker.round.aftermath == owed)
    and every obstacle: Obstacle {
      onlooker.met.has(obstacle) == (bus.snags.has(obstacle) or bus.squeezes.has(obstacle))
    }
}

spec fn agrees_on_grace(onlooker: Onlooker) -> Bool {
  bus = onlooker.round.bus(onlooker.team)
  is_back = bus.unpicked_at is not none and not bus.is_unpicked
  match onlooker.back_for {
    some(ticks) =>
      is_back and (bus.has_arrived() or bus.grace == max(promised.grace_ticks - ticks, 0))
    none => not is_back and bus.grace == 0
  }
}
