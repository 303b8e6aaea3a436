// Who gets a head start in any match, how long it is, and what it leaves alone.
import ../rules/bus { Bus, Team }
import ../rules/contest { Contest, Seats }
import ../rules/course { Leg }
import ../rules/ledge { Ledge }
import ../rules/round { Round }
import ./play { after_a_press, after_a_tick }
import ./promised

// A bus touches a rockfall from 2.2 stitches away, and needs 2.8 of clear road before that.
spec fn is_too_near_a_rockfall(ledge: Ledge, start: Int) -> Bool {
  any obstacle in ledge.obstacles { obstacle.hazard == :rockfall and obstacle.at - start < 5000 }
}

fn a_tick_later(contest: Contest) -> Contest {
  var next = copy contest
  next.tick()
  next
}

pub proof fn a_head_start_is_as_promised_unless_a_rockfall_is_near(contest: Contest, team: Team) {
  spec next = a_tick_later(contest)
  spec (ledge, start) = (next.round().ledge, next.round().bus(team).travelled)
  spec due = promised.head_start(contest.score(team.rival()) - contest.score(team))

  require next.index != contest.index

  claim 0 <= start <= due and start % 1000 == 0
  claim start == due or is_too_near_a_rockfall(ledge, start + 1000)
  claim not is_too_near_a_rockfall(ledge, start)
}

pub proof fn only_the_bus_behind_is_helped_and_never_by_much(contest: Contest, team: Team) {
  spec next = a_tick_later(contest)
  spec start = next.round().bus(team).travelled

  require next.index != contest.index

  claim start <= 4000
  claim start == 0 or contest.score(team) < contest.score(team.rival())
}

// With the scores within 3 fares, that makes it the very round that it would be in a level match.
pub proof fn a_head_start_changes_only_where_a_bus_sets_off(contest: Contest, team: Team) {
  spec next = a_tick_later(contest)
  spec (laid_out, round) = (contest.rounds[next.index], next.round())
  spec bus = round.bus(team)

  require next.index != contest.index

  claim next.phase is :countdown(_)
  claim bus.head_start == bus.travelled
    and bus.stitch == 0
    and bus.side == :front
    and bus.fares == 0
  claim round.ledge == laid_out.ledge and round.waiting == laid_out.waiting
  claim round.uphill == laid_out.uphill
  claim if -3 <= contest.score(:red) - contest.score(:blue) <= 3 {
    round == Round(laid_out.ledge, laid_out.uphill, laid_out.waiting) and bus.travelled == 0
  }
}

// A press during a countdown does nothing either, as contest.stet claims.
pub proof fn the_buses_wait_out_the_countdown(contest: Contest) {
  require contest.phase is :countdown(_)
  claim a_tick_later(contest).round() == contest.round()
}

// The thread is drawn from the head start, and the stitch never reaches back into it.
pub proof fn a_head_start_is_never_sewn(round: Round, team: Team, presser: Team) {
  spec bus = round.bus(team)
  claim bus.stitch <= bus.travelled - bus.head_start
  claim after_a_tick(round).bus(team).head_start == bus.head_start
  claim after_a_press(round, presser).bus(team).head_start == bus.head_start
}

pub proof fn a_match_begins_with_no_head_start(seed: u32, seats: Seats, leg: Leg, team: Team) {
  claim Contest(seed, seats, first_leg: leg).round().bus(team).travelled == 0
}
