// A whole match: a countdown, a race and a rest on each leg of the road, from the foot to the top.
import ./bus { Team, ticks_a_second, top_speed }
import ./course { Leg }
import ./driver { Driver }
import ./round { Round }

const beat_ticks = ticks_a_second * 7 / 10
const countdown_ticks = 3 * beat_ticks
pub const rest_ticks = ticks_a_second * 3 / 2

pub type Phase = countdown(ticks_left: Int) | racing | resting(ticks_left: Int) | over

// A bus that has no computer driver is driven by a person.
pub data Seats { red: Driver? = none, blue: Driver? = none }

pub fn Seats.driver(self, team: Team) -> Driver? {
  if team == :red { @red } else { @blue }
}

pub type Contest {
  // This tells a match from the one whose place it takes, which may be the same in every other way.
  pub readonly serial: Int,
  pub readonly seed: u32,
  pub readonly seats: Seats,
  // There's a round for every leg, whether it's finished, being raced or still to come.
  pub readonly rounds: List<Round>,
  pub readonly index: Int = 0,
  pub readonly phase: Phase = :countdown(countdown_ticks),
}
  claim 0 <= @index < @rounds.size

pub fn Contest.new(seed: u32, seats: Seats, first_leg: Leg = :meadow, serial: Int = 0) -> Contest {
  rounds = Leg.all.map(leg => leg.lay_out(seed))
  Contest { serial, seed, seats, rounds, index: Int(first_leg) }
}

pub fn Contest.round(self) -> read Round { @rounds[@index] }

pub fn Contest.leg(self) -> Leg { Leg.all[@index] }

// The countdown goes 3, 2, 1, and this is 0 at any other time.
pub fn Contest.count(self) -> Int {
  if @phase is :countdown(left) { left.ceil_div(beat_ticks) } else { 0 }
}

// Fares count only once their bus has reached the end of the ledge.
pub fn delivered(round: Round, team: Team) -> Int {
  if round.bus(team).has_arrived() { round.bus(team).fares } else { 0 }
}

pub fn Contest.score(self, team: Team) -> Int { @rounds.sum(round => delivered(round, team)) }

// This is none while the scores are level.
pub fn Contest.leader(self) -> Team? {
  claim every team: Team { (result == team) == (@score(team) > @score(team.rival())) }

  Team.all.first_where(team => @score(team) > @score(team.rival()))
}

// A person's press, which counts only during a race, and never for the computer's bus.
pub fn Contest.press(edit self, team: Team) {
  claim if old @phase != :racing or @seats.driver(team) is not none { identical(self, old self) }
  claim if old (@phase == :racing
      and @seats.driver(team) is none
      and @round().bus(team).is_racing()) {
    @round().bus(team).side != old @round().bus(team).side
  }

  claim identical(@round().bus(team.rival()), (old self).round().bus(team.rival()))

  if @phase == :racing and @seats.driver(team) is none { @rounds[@index].press(team) }
}

pub fn Contest.tick(edit self) {
  // What's been sewn on an earlier leg stays as it is.
  claim @index >= old @index and @rounds.size == old @rounds.size
  claim every earlier in 0..old @index { identical(@rounds[earlier], (old @rounds)[earlier]) }

  // The computer never presses a person's button, and no bus moves more than a tick's worth.
  claim every team: Team {
    (was, now) = ((old self).round().bus(team), @rounds[old @index].bus(team))
    is_rethreaded_from_back = was.is_unpicked() and not now.is_unpicked() and was.side == :back
    holes = if is_rethreaded_from_back { was.holes + [was.travelled] } else { was.holes }
    now.travelled - was.travelled <= top_speed
      and (@seats.driver(team) is not none or now.holes == holes)
  }

  // A race goes on until both buses have arrived, and no longer.
  claim if old @phase == :racing {
    @index == old @index and (@phase != :racing) == @round().is_over()
  }

  match @phase {
    :countdown(left) => @phase = if left > 1 { :countdown(left - 1) } else { :racing }
    :racing => @race()
    :resting(left) => if left > 1 { @phase = :resting(left - 1) } else { @climb() }
    :over => return
  }
}

fn Contest.race(edit self) {
  edit round = @rounds[@index]
  for team in Team.all {
    driver = @seats.driver(team) else continue
    whims = (Int(@seed) * Leg.all.size + @index) * 2 + Int(team)
    if driver.presses(round, team, whims) { round.press(team) }
  }

  round.tick()
  if round.is_over() { @phase = :resting(rest_ticks) }
}

fn Contest.climb(edit self) {
  if @index + 1 < @rounds.size {
    red_lead = @score(:red) - @score(:blue)
    @index += 1
    next = @round()
    @rounds[@index] = Round(next.ledge, next.uphill, next.waiting, red_lead: red_lead)
    @phase = :countdown(countdown_ticks)
  } else {
    @phase = :over
  }
}
