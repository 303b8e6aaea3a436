// The computer's drivers. They see only what a person could, and have the same one button.
import random
import ./bus { Bus, Team, bus_length, ticks_a_second }
import ./ledge { Side, reach }
import ./round { Round }

// A driver cuts each danger by a margin from `closest` to `widest`, where less than 0 is a blunder.
// It takes `reaction` ticks to notice that the rival has pressed.
pub table Driver | title: Str   | manner: Str | closest: Int | widest: Int | reaction: Int {
  mabel          | "Aunt Mabel" | "gentle"    | -250         | 2200        | 121
  tack           | "Mr Tack"    | "steady"    | -20          | 1300        | 74
  bobbin         | "Mme Bobbin" | "ruthless"  | 0            | 450         | 42
}

// Nobody's finger can press twice in fewer ticks than this.
const finger_ticks = ticks_a_second / 8

// The seed decides how well the driver judges each danger in this round.
pub fn Driver.presses(self, round: Round, team: Team, seed: Int) -> Bool {
  bus = round.bus(team)
  has_just_pressed =
    round.presses.any(it => it.team == team and round.clock - it.tick < finger_ticks)
  bus.is_racing() and not has_just_pressed and @wanted_side(round, team, seed) != bus.side
}

// The passengers are on the front, so that's the place to be when nothing threatens.
fn Driver.wanted_side(self, round: Round, team: Team, seed: Int) -> Side {
  if @side_for_rival(round, team, seed) is some(side) { return side }
  @side_for_obstacle(round, round.bus(team), seed) else :front
}

fn Driver.side_for_rival(self, round: Round, team: Team, seed: Int) -> Side? {
  if not round.may_yet_meet() { return none }

  // The gap closes at the speed of both buses, so the same nerve needs twice the margin.
  is_time_to_decide = round.gap() <= bus_length + 2 * @margin(seed, 0)
  if not (is_time_to_decide or round.is_nose_to_nose) { return none }
  bus = round.bus(team)
  (rival_side, rival_stitch) = @side_and_stitch_seen(round, team.rival())
  stands_firm = bus.stitch > rival_stitch or (bus.stitch == rival_stitch and team == round.uphill)
  if stands_firm { bus.side } else { rival_side.other() }
}

// Until it notices a press, the driver believes that the rival has held its line.
fn Driver.side_and_stitch_seen(self, round: Round, rival: Team) -> (Side, Int) {
  bus = round.bus(rival)
  match round.presses.first_where(it => it.team == rival and round.clock - it.tick < @reaction) {
    some(unnoticed) => (unnoticed.left, bus.travelled - unnoticed.stitch_start)
    none => (bus.side, bus.stitch)
  }
}

fn Driver.side_for_obstacle(self, round: Round, bus: Bus, seed: Int) -> Side? {
  for obstacle in round.ledge.obstacles {
    ahead = if bus.team == :red { obstacle.at - bus.place() } else { bus.place() - obstacle.at }
    if ahead.abs() > reach + @widest { continue }

    // Going in and coming out are judged separately.
    danger = if ahead > 0 { obstacle.at } else { obstacle.at + 1 }
    if ahead.abs() <= reach + @margin(seed, danger) { return obstacle.hazard.blocks.other() }
  }

  none
}

// The same danger always gets the same margin, so that the driver doesn't dither.
fn Driver.margin(self, seed: Int, danger: Int) -> Int {
  var rng = random.stream(seed, danger)
  rng.between(@closest, @widest)
}
