// What the proofs range over: one step from any round, or a whole round whatever is pressed.
// Nothing in this folder is ever run.
import ../rules/bus { Team }
import ../rules/ledge { Ledge }
import ../rules/passenger { Passenger }
import ../rules/round { Round }

pub fn after_a_tick(round: Round) -> Round {
  var next = copy round
  next.tick()
  next
}

pub fn after_a_press(round: Round, team: Team) -> Round {
  var next = copy round
  next.press(team)
  next
}

pub type Move = tick | press(Team)

// Any round, with any head start, and all that has happened in it so far.
pub data Play {
  ledge: Ledge,
  uphill: Team,
  waiting: List<Passenger>,
  red_lead: Int,
  moves: List<Move>,
}

pub fn Play.start(self) -> Round { Round(@ledge, @uphill, @waiting, red_lead: @red_lead) }
