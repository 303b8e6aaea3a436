// The record that a match leaves on the cloth.
import ../rules/bus { Team }
import ../rules/contest { Contest, delivered }
import ../rules/course { Leg }
import ../rules/ledge { ledge_length }
import ../rules/round { Round }
import ./camera { View }
import ./floss
import ./layout { cloth_width, hairpin, on_road }
import ./lettering
import ./needle { Pen }
import ./patch { placed }
import ./pennants
import ./point { Point }
import ./race
import ./thread
import ./workbox { Workbox }

// The whole sampler, once the match is over.
pub fn draw(pen: Pen, workbox: Workbox, contest: Contest, view: View) {
  finished_rounds(pen, workbox, contest.rounds, view)
  dedication(pen, contest)
}

// The cloth, with those of these rounds that are over. They begin at the foot of the road.
pub fn finished_rounds(pen: Pen, workbox: Workbox, rounds: [Round], view: View) {
  workbox.cloth.draw(pen)
  for index, round in rounds {
    is_in_view = hairpin(Leg.all[index]).any(point => point.y < view.far_corner.y)
    if not (round.is_over() and is_in_view) { continue }
    outcome(pen, Leg.all[index], round, 1.0)
    race.draw(pen, workbox, Leg.all[index], round, race.surfaced, view)
  }
}

// Each bus's fares are sewn at the end that it made for, and the hairpin in the better one's
// thread. `sewn` is how much of the hairpin is done.
pub fn outcome(pen: Pen, leg: Leg, round: Round, sewn: F64) {
  for team in Team.all {
    terminus = on_road(leg, team.place_after(ledge_length)).moved(0.0, -80.0)
    lettering.write(pen, "{delivered(round, team)}", terminus, floss.of_team(team), 5.2)
  }

  winner = Team.all.first_where(team => delivered(round, team) > delivered(round, team.rival()))
  colour = winner.map(floss.of_team) else floss.gold
  bend = hairpin(leg)
  for i in 1..bend.size {
    if F64(i) < sewn * F64(bend.size) { thread.cord(pen, bend[i - 1], bend[i], colour) }
  }
}

pub fn dedication(pen: Pen, contest: Contest) {
  centre = Point(cloth_width / 2.0, 1790.0)
  lettering.write(pen, "*", centre, floss.rose, 7.0)
  for team in Team.all {
    name = contest.seats.driver(team)?.title else "{team.name} bus"
    outward = if team == :red { -1.0 } else { 1.0 }
    score_at = centre.moved(outward * 110.0, 0.0)
    lettering.write(pen, name, centre.moved(outward * 410.0, 0.0), floss.of_team(team), 6.5)
    lettering.write(pen, "{contest.score(team)}", score_at, floss.of_team(team), 9.0)
    if contest.leader() == team {
      placed(pen, score_at.moved(0.0, -40.0), () => pennants.crown(pen))
    }
  }
}
