// What the page says about a match.
import fields { Fields }
import ./rules/bus { Bus, Team }
import ./rules/contest { Contest, delivered }
import ./rules/course { Leg }
import ./rules/driver { Driver }
import ./rules/ledge { one_stitch }
import ./rules/round { Round }

pub table colour_name(team: Team) -> Str {
  :red  => "Red"
  :blue => "Blue"
}

pub fn driver_name(contest: Contest, team: Team) -> Text {
  if contest.seats.driver(team) is some(driver) { return driver.title }
  if is_lone_person(contest, team) { "You" } else { colour_name(team) }
}

fn is_lone_person(contest: Contest, team: Team) -> Bool {
  contest.seats.driver(team) is none and contest.seats.driver(team.rival()) is not none
}

table Pronoun | with_is: Str | possessive: Str {
  you         | "you're"     | "your"
  he          | "he's"       | "his"
  she         | "she's"      | "her"
  bus         | "it's"       | "its"
}

table pronoun_of(driver: Driver) -> Pronoun {
  :tack             => :he
  :mabel or :bobbin => :she
}

// Whoever a sentence is about.
data Subject { name: Text, pronoun: Pronoun }

fn Subject.new(contest: Contest, team: Team) -> Subject {
  person: Pronoun = if is_lone_person(contest, team) { :you } else { :bus }
  pronoun = contest.seats.driver(team).map(pronoun_of) else person
  Subject { name: driver_name(contest, team), pronoun }
}

fn Subject.verb(self, after_you: Str, after_name: Str) -> Text {
  if @pronoun == :you { after_you } else { after_name }
}

pub fn stitch_length(bus: Bus) -> Text { (F64(bus.stitch) / F64(one_stitch)).to_fixed(1) }

pub fn remark(contest: Contest) -> Text {
  match contest.phase {
    :countdown(_) => briefing(contest)
    :racing => state_of_race(contest)
    :resting(_) | :over => deliveries(contest)
  }
}

fn briefing(contest: Contest) -> Text {
  round = contest.round()
  team = Team.all.first_where(it => round.bus(it).head_start > 0) else return advice(contest.leg())
  trailer = Subject(contest, team)
  stitches = (round.bus(team).head_start / one_stitch).with_noun("stitch", "stitches")
  news = "{trailer.name} {trailer.verb("get", "gets")} a head start of {stitches}."
  "{news} {advice(contest.leg())}"
}

table advice(leg: Leg) -> Str {
  :meadow => "Dive under the rockfall, then pop up for the passengers."
  :granny => "Purple knots block the back. Cross them on the front."
  :pocket => "The first to pop up takes the front. Don't come up under them!"
  :scree  => "A long stitch gathers speed. A snag breaks it, and spills fares."
  :tangle => "If you duck under your rival, be up again before the knot."
  :summit => "The last ledge, and the richest. Hold your nerve."
}

fn state_of_race(contest: Contest) -> Text {
  round = contest.round()
  if round.may_yet_meet() { return outlook(contest) }
  team = Team.all.first_where(it => round.bus(it).fate is not :intact)
    else return "Safely past. Now bring the fares home."

  loser = Subject(contest, team)
  loser_is = "{loser.name} {loser.verb("are", "is")}"
  if round.bus(team).is_unpicked() {
    "{loser_is} unpicked, and {loser.verb("lose", "loses")} {loser.pronoun.possessive} fares."
  } else {
    "{loser_is} rethreaded. Now bring the fares home."
  }
}

fn outlook(contest: Contest) -> Text {
  round = contest.round()
  team = round.right_of_way()
  (holder, rival) = (Subject(contest, team), Subject(contest, team.rival()))
  is_tie = round.red.stitch == round.blue.stitch
  reason = if is_tie { ", as {holder.pronoun.with_is} going uphill" } else { "" }
  warning = if round.must_give_way(team.rival()) {
    "{rival.name} must give way!"
  } else if holder.pronoun == :you or rival.pronoun == :you {
    "You're on opposite sides."
  } else {
    "They're on opposite sides."
  }

  "{holder.name} {holder.verb("have", "has")} right of way{reason}. {warning}"
}

fn deliveries(contest: Contest) -> Text {
  (red, blue) = (Subject(contest, :red), Subject(contest, :blue))
  red_fares = delivered(contest.round(), :red).with_noun("fare", "fares")
  blue_fares = delivered(contest.round(), :blue)
  "{red.name} {red.verb("deliver", "delivers")} {red_fares}, and {blue.name} {blue_fares}."
}

pub fn verdict(contest: Contest) -> Text {
  winner = contest.leader() else return "A tie, at {contest.score(:red)} each"
  who_wins = if is_lone_person(contest, winner) {
    "You win"
  } else {
    "{driver_name(contest, winner)} wins"
  }

  "{who_wins}, {contest.score(winner)} to {contest.score(winner.rival())}"
}

pub data ScoreLine { ledge: Text, red: Text, blue: Text }
ScoreLine is Fields

pub fn scorecard(contest: Contest) -> List<ScoreLine> {
  Leg.all.map(leg => {
    round = contest.rounds[Int(leg)]
    ScoreLine { ledge: leg.title, red: takings(round, :red), blue: takings(round, :blue) }
  })
}

fn takings(round: Round, team: Team) -> Text {
  fares = delivered(round, team)
  if round.bus(team).fate is :intact { "{fares}" } else { "{fares} (unpicked)" }
}
