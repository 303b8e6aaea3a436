// A race always ends with both buses home, whatever is pressed.
import ../rules/bus { Bus, Team, stall_ticks }
import ../rules/ledge { Ledge, Obstacle, ledge_length }
import ../rules/round { Round, notice_ticks, rethreading_ticks }
import ./play { after_a_press, after_a_tick }
import ./waits { handovers_left }

// There's only so much racing left. Every tick uses some up, and no press adds any.
pub proof fn a_race_ends(round: Round, team: Team) {
  require round.red.travelled < ledge_length or round.blue.travelled < ledge_length
  claim 0 <= racing_left(after_a_tick(round)) < racing_left(round)
  claim 0 <= racing_left(after_a_press(round, team)) <= racing_left(round)

  driving_runs_down(round.red, round.ledge)
  driving_runs_down(round.blue, round.ledge)
}

// At worst, there's a whole wait nose to nose before each tick of driving or rethreading.
spec fn racing_left(round: Round) -> Int {
  driving = driving_left(round.red, round.ledge) + driving_left(round.blue, round.ledge)
  longest_wait = 3 * notice_ticks
  waiting = round.notice + handovers_left(round) * notice_ticks
  (driving + rethreading_left(round)) * (longest_wait + 1)
    + if round.is_nose_to_nose { waiting } else { longest_wait }
}

// A round has one unpicking at most, and then a countdown and the rethreading itself.
spec fn rethreading_left(round: Round) -> Int {
  is_done = round.red.fate is :rethreaded(_) or round.blue.fate is :rethreaded(_)
  if is_done { 0 } else { max(rethreading_ticks - round.unpicked_for, 0) + 1 }
}

// A bus moves in every tick for which it isn't snagged, and each obstacle can snag it only once.
spec fn driving_left(bus: Bus, ledge: Ledge) -> Int {
  claim result >= 0

  if bus.has_arrived() { return 0 }
  ledge_length - bus.travelled + bus.stall + unhit(ledge.obstacles, bus.snags) * (stall_ticks + 1)
}

spec fn unhit(obstacles: [Obstacle], snags: [Obstacle]) -> Int {
  obstacles.count(obstacle => not snags.has(obstacle))
}

proof fn driving_runs_down(bus: Bus, ledge: Ledge) {
  claim if bus.is_racing() {
    every is_close: Bool {
      driving_left(after_driving(bus, ledge, is_close), ledge) < driving_left(bus, ledge)
    }
  }
}

fn after_driving(bus: Bus, ledge: Ledge, is_close: Bool) -> Bus {
  var next = copy bus
  next.drive(ledge, is_close: is_close)
  next
}
