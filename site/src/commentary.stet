// What the page says about a match.
import fields { Fields }
import ./rules/bus { Bus, Team }
import ./rules/contest { Contest, delivered }
import ./rules/course { Leg }
import ./rules/ledge { one_stitch }
import ./rules/round { Round }

pub table colour_name(team: Team) -> Str {
  :red  => "Red"
  :blue => "Blue"
}

pub fn driver_name(contest: Contest, team: Team) -> Text {
  if contest.seats.driver(team) is some(driver) { return driver.title }
  if is_lone_person(contest, team) { "You" } else { colour_name(team) }
}

fn is_lone_person(contest: Contest, team: Team) -> Bool {
  contest.seats.driver(team) is none and contest.seats.driver(team.rival()) is not none
}

pub fn stitch_length(bus: Bus) -> Text { (F64(bus.stitch) / F64(one_stitch)).to_fixed(1) }

pub fn remark(contest: Contest) -> Text {
  round = contest.round()
  match contest.phase {
    :countdown(_) => advice(contest.leg())
    :racing => state_of_race(round)
    :resting(_) | :over => "Red delivers {delivered(round, :red).with_noun("fare", "fares")}, and Blue {delivered(round, :blue)}."
  }
}

table advice(leg: Leg) -> Str {
  :meadow => "Dive under the rockfall, then pop up for the passengers."
  :granny => "Purple knots block the back. Cross them on the front."
  :pocket => "The first to pop up takes the front. Don't come up under them!"
  :scree  => "A long stitch gathers speed. A snag breaks it, and spills fares."
  :tangle => "If you duck under your rival, be up again before the knot."
  :summit => "The last ledge, and the richest. Hold your nerve."
}

fn state_of_race(round: Round) -> Text {
  for team in Team.all {
    if round.bus(team).is_unpicked {
      return "{colour_name(team)} is unpicked, and loses its fares."
    }

    if round.bus(team).unpicked_at is not none {
      return "{colour_name(team)} is rethreaded. Now bring the fares home."
    }
  }

  if not round.may_yet_meet() { return "Safely past. Now bring the fares home." }
  holder = round.right_of_way()
  reason = if round.red.stitch == round.blue.stitch { ", as it's going uphill" } else { "" }
  outlook = if round.must_give_way(holder.rival()) {
    "{colour_name(holder.rival())} must give way!"
  } else {
    "They're on opposite sides."
  }

  "{colour_name(holder)} has right of way{reason}. {outlook}"
}

pub fn verdict(contest: Contest) -> Text {
  winner = contest.leader() else return "A tie, at {contest.score(:red)} each"
  who_wins = if is_lone_person(contest, winner) {
    "You win"
  } else {
    "{driver_name(contest, winner)} wins"
  }

  "{who_wins}, {contest.score(winner)} to {contest.score(winner.rival())}"
}

pub data ScoreLine { ledge: Text, red: Text, blue: Text }
ScoreLine is Fields

pub fn scorecard(contest: Contest) -> List<ScoreLine> {
  Leg.all.map(leg => {
    round = contest.rounds[Int(leg)]
    ScoreLine { ledge: leg.title, red: takings(round, :red), blue: takings(round, :blue) }
  })
}

fn takings(round: Round, team: Team) -> Text {
  fares = delivered(round, team)
  if round.bus(team).unpicked_at is none { "{fares}" } else { "{fares} (unpicked)" }
}
