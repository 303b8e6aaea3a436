// Draws one round on its ledge, whether it's finished or being raced.
import browser
import ../rules/bus { Bus, Team }
import ../rules/course { Leg }
import ../rules/ledge { Hazard }
import ../rules/passenger { Passenger }
import ../rules/round { Round }
import ./bands
import ./bulge
import ./camera { View }
import ./figures
import ./floss
import ./layout { on_road, slope }
import ./needle { Pen }
import ./patch { Patch, placed }
import ./pennants
import ./thread
import ./workbox { Workbox }

// A bus's depth runs from 0 on the front to 1 on the back, and there's one for each team.
pub const surfaced: List<F64> = [0.0, 0.0]

pub fn draw(pen: Pen, workbox: Workbox, leg: Leg, round: Round, depths: [F64], view: View) {
  claim pennants.gild_longer_stitch(leg: leg, round: round) called
  claim bands.draw(leg: leg, round: round) called

  obstacles(pen, workbox.knot, leg, round, :knot)
  for i, team in Team.all { bus_beneath(pen, workbox, leg, round.bus(team), depths[i]) }

  bands.draw(pen, leg, round, view)
  pennants.gild_longer_stitch(pen, leg, round)
  for team in Team.all { thread.draw(pen, leg, round.bus(team)) }

  obstacles(pen, workbox.rockfall, leg, round, :rockfall)
  thread.mementos(pen, leg, [round.red, round.blue])
  passengers(pen, workbox, leg, round)
  for i, team in Team.all { bus_on_top(pen, workbox, leg, round.bus(team), depths[i]) }
}

fn obstacles(pen: Pen, picture: Patch, leg: Leg, round: Round, hazard: Hazard) {
  for obstacle in round.ledge.obstacles {
    if obstacle.hazard == hazard { picture.draw(pen, on_road(leg, obstacle.at)) }
  }
}

fn passengers(pen: Pen, workbox: Workbox, leg: Leg, round: Round) {
  for passenger in round.waiting {
    at = on_road(leg, passenger.at).moved(0.0, -hop(passenger, round))
    match passenger.waits_for {
      some(team) => workbox.regulars[Int(team)].draw(pen, at)
      none => workbox.gold_passenger.draw(pen, at)
    }
  }
}

// Passengers jump up and down as their bus draws near.
fn hop(passenger: Passenger, round: Round) -> F64 {
  for team in Team.all {
    if passenger.waits_for == team.rival() or not round.bus(team).is_racing() { continue }
    distance = (round.bus(team).place() - passenger.at).abs()
    if distance < 7000 {
      return 5.0 * (F64(round.bus(team).travelled + passenger.at) / 450.0).sin().abs()
    }
  }

  0.0
}

fn bus_beneath(pen: Pen, workbox: Workbox, leg: Leg, bus: Bus, depth: F64) {
  facing_ahead(pen, leg, bus, () => {
    if bus.is_unpicked() { workbox.remains[Int(bus.team)].draw(pen) }
    pen.global_alpha = depth
    workbox.bulges[Int(bus.team)].draw(pen)
  })
}

// A diving bus tips onto its nose and sinks through the road, which hides what's below it.
fn bus_on_top(pen: Pen, workbox: Workbox, leg: Leg, bus: Bus, depth: F64) {
  if depth == 1.0 or bus.is_unpicked() { return }
  facing_ahead(pen, leg, bus, () => {
    pen.begin_path()
    pen.rect(-70, -100, 140, 105)
    pen.clip()

    bounce = if bus.is_racing() { (F64(bus.travelled) / 330.0).sin().abs() * 1.6 } else { 0.0 }
    pen.translate(0, depth * 48.0 - bounce)
    pen.rotate(if bus.side == :back { depth } else { -depth })
    workbox.buses[Int(bus.team)].draw(pen)
    figures.riders(pen, bus.fares)
  })
}

// Draws with the origin under the bus, and its way ahead to the right.
fn facing_ahead(pen: Pen, leg: Leg, bus: Bus, drawing: fn()) {
  placed(pen, on_road(leg, bus.place()).moved(shudder(bus), 0.0), () => {
    pen.rotate(slope(leg))
    if bus.team == :blue { pen.scale(-1, 1) }
    drawing()
  })
}

fn shudder(bus: Bus) -> F64 { (F64(bus.stall) / 3.0).sin() * F64(bus.stall) / 30.0 }
