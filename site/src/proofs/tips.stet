// Which presses earn a tip, and how much.
import ../rules/bus { Team }
import ../rules/round { Round }
import ./play { Play, after_a_press, after_a_tick }
import ./promised

// A bus's nose is 1.8 stitches ahead of its centre.
fn road_left(round: Round) -> Int { (round.blue.place() - 1800) - (round.red.place() + 1800) }

pub proof fn a_press_earns_just_the_tip_for_the_road_left(play: Play, team: Team) {
  spec tally = count_tips(play, team)
  spec round = tally.round
  spec (was, now) = (round.bus(team), after_a_press(round, team).bus(team))
  spec is_due = tally.tips == 0 and round.must_give_way(team) and was.stitch >= 1000
  spec due = if is_due { promised.tip(road_left(round)) } else { 0 }
  claim now.fares == was.fares + due
  claim after_a_press(round, team.rival()).bus(team) == was

  // The page announces the tip, and sews its star, by this record.
  claim if due == 0 {
    now.tip == was.tip
  } else {
    now.tipped() == due and now.tip?.travelled == was.travelled
  }

  claim after_a_tick(round).bus(team).tip == was.tip
}

pub proof fn no_bus_is_tipped_twice(play: Play, team: Team) {
  claim count_tips(play, team).tips <= 1
}

// A press never pays in the tick after another, nor while the buses stand nose to nose.
pub proof fn drumming_and_dawdling_earn_nothing(round: Round, team: Team) {
  spec drummed = after_a_tick(after_a_press(round, team))
  spec next = after_a_tick(round)
  claim not is_paid_for_pressing(drummed, team)
  claim not (next.is_nose_to_nose and is_paid_for_pressing(next, team))
}

fn is_paid_for_pressing(round: Round, team: Team) -> Bool {
  after_a_press(round, team).bus(team).fares > round.bus(team).fares
}

// The round as it stands, and how many of one team's presses have added to its fares.
data Tally { round: Round, tips: Int }

fn count_tips(play: Play, team: Team) -> Tally {
  claim result.tips == if result.round.bus(team).tip is none { 0 } else { 1 }

  var round = play.start(), tips = 0
  for move in play.moves {
    invariant tips == if round.bus(team).tip is none { 0 } else { 1 }

    if move == :press(team) and is_paid_for_pressing(round, team) { tips += 1 }
    match move {
      :press(presser) => round.press(presser)
      :tick => round.tick()
    }
  }

  Tally { round, tips }
}
