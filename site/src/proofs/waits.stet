// How long a warning lasts before an unpicking, and how long a wait nose to nose can last.
import ../rules/bus { Team, bus_length, top_speed }
import ../rules/round { Round }
import ./play { Move, Play }
import ./promised

// A bus is unpicked only after 0.6 seconds of unbroken warning, unless it began that itself, by a
// press when its rival already had right of way.
pub proof fn nobody_is_unpicked_unwarned_or_untouched(play: Play, team: Team) {
  spec keeper = timed(play, team)

  require not keeper.round.bus(team).is_unpicked()
    and keeper.after(:tick).round.bus(team).is_unpicked()

  claim keeper.warned_for >= promised.notice_ticks or keeper.pressed_into_it
  claim are_touching(keeper.round)
}

// A bus unpicks its rival only after holding right of way for 0.6 seconds.
pub proof fn right_of_way_has_stood_before_it_counts(play: Play, team: Team) {
  spec keeper = timed(play, team)

  require not keeper.round.bus(team).is_unpicked()
    and keeper.after(:tick).round.bus(team).is_unpicked()

  claim keeper.outranked_for >= promised.notice_ticks
}

// Only a change in right of way starts a wait's 0.6 seconds again, and it never lasts over 1.8.
pub proof fn a_wait_nose_to_nose_is_short(play: Play, team: Team) {
  claim timed(play, team).stood_unchanged_for <= promised.notice_ticks
  claim timed(play, team).stood_for <= 3 * promised.notice_ticks
}

// No stitch grows during a wait, and a press ends one. So right of way can go from the climbing bus
// to its rival and back, and then it stays, since the climbing bus has the tie.
pub spec fn handovers_left(round: Round) -> Int {
  if round.right_of_way() != round.uphill { return 1 }
  if round.bus(round.uphill.rival()).stitch > 0 { 2 } else { 0 }
}

// Someone with a stopwatch, who follows one team's bus and knows nothing of the round's notice.
data Timekeeper {
  round: Round,
  team: Team,
  // The ticks in a row for which the bus has been told to give way.
  warned_for: Size = 0,
  // Whether its own driver pressed, without right of way, between the last tick with no warning and
  // the first with one.
  pressed_into_it: Bool = false,
  // The ticks in a row for which the buses have touched on the same side, and neither was unpicked.
  stood_for: Size = 0,
  // Those of them that have passed since right of way last changed hands.
  stood_unchanged_for: Size = 0,
  // The whole ticks for which the rival has had right of way without a break.
  outranked_for: Size = 0,
}

fn Timekeeper.after(self, move: Move) -> Timekeeper {
  var next = copy self
  match move {
    :press(team) => {
      next.round.press(team)
      is_dare = team == @team and @round.right_of_way() != team
      if is_dare and @warned_for == 0 { next.pressed_into_it = true }
    }
    :tick => {
      next.round.tick()
      is_warned = @round.must_give_way(@team)
      next.warned_for = if is_warned { @warned_for + 1 } else { 0 }
      next.pressed_into_it = is_warned and @pressed_into_it
      is_standing = are_touching(@round) and are_touching(next.round)
      next.stood_for = if is_standing { @stood_for + 1 } else { 0 }
      next.stood_unchanged_for = if is_standing { @stood_unchanged_for + 1 } else { 0 }
    }
  }

  if next.round.right_of_way() != @round.right_of_way() { next.stood_unchanged_for = 0 }
  if @round.right_of_way() == @team {
    next.outranked_for = 0
  } else if move == :tick {
    next.outranked_for += 1
  }

  next
}

fn are_touching(round: Round) -> Bool {
  round.red.is_racing()
    and round.blue.is_racing()
    and round.red.side == round.blue.side
    and (round.red.place() - round.blue.place()).abs() < bus_length
}

fn timed(play: Play, team: Team) -> Timekeeper {
  claim result.team == team and warning_is_on_time(result) and wait_is_on_time(result)
  claim handover_is_on_time(result)

  var keeper = Timekeeper { round: play.start(), team }
  for move in play.moves {
    // These hold at the start of a round, and no tick or press can upset them.
    invariant keeper.team == team and warning_is_on_time(keeper) and wait_is_on_time(keeper)
    invariant handover_is_on_time(keeper)

    keeper = keeper.after(move)
  }

  keeper
}

// What's still owed of a warning will be made up by the notice, or by the road between the buses.
spec fn warning_is_on_time(keeper: Timekeeper) -> Bool {
  (round, owed) = (keeper.round, promised.notice_ticks - keeper.warned_for)
  has_time = round.notice >= owed or round.gap() >= bus_length + owed * 2 * top_speed
  if keeper.pressed_into_it { return true }
  if keeper.warned_for > 0 { return has_time }

  // During a wait, an ambush gives no new notice, so the unwarned bus has to be safe from one.
  if round.is_nose_to_nose { return round.right_of_way() == keeper.team or has_time }
  has_time or not round.must_give_way(keeper.team)
}

spec fn handover_is_on_time(keeper: Timekeeper) -> Bool {
  (round, owed) = (keeper.round, promised.notice_ticks - keeper.outranked_for)
  round.right_of_way() == keeper.team
    or round.notice >= owed
    or round.gap() >= bus_length + owed * 2 * top_speed
}

spec fn wait_is_on_time(keeper: Timekeeper) -> Bool {
  round = keeper.round
  keeper.stood_unchanged_for + round.notice <= promised.notice_ticks
    and keeper.stood_unchanged_for <= keeper.stood_for
    and keeper.stood_for + round.notice + handovers_left(round) * promised.notice_ticks
      <= 3 * promised.notice_ticks
    and round.is_nose_to_nose == (keeper.stood_for > 0)
}
