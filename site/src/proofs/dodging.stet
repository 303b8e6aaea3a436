// There's room to dodge each obstacle, and a bus can use it, for one obstacle after another.
import ../rules/bus { Bus, Team, top_speed }
import ../rules/head_start
import ../rules/ledge { Ledge, Obstacle, ledge_length, reach, run_up }
import ../rules/round { Round }

// From the left or from the right, there's a whole run-up in which to press the button, and the
// other side of the cloth is then clear until a whole run-up beyond the obstacle.
pub proof fn every_obstacle_can_be_dodged(ledge: Ledge, obstacle: Obstacle, place: Int) {
  require ledge.obstacles.has(obstacle)
  require obstacle.at - reach - run_up <= place <= obstacle.at + reach + run_up
  claim 0 <= place <= ledge_length
  claim ledge.is_clear(place, obstacle.hazard.blocks.other())
  claim if place <= obstacle.at - reach or place >= obstacle.at + reach {
    ledge.is_clear(place, :front) and ledge.is_clear(place, :back)
  }
}

// Whatever the scores, a bus sets off before the run-up to everything that it has to press for.
pub proof fn no_head_start_eats_into_a_run_up(ledge: Ledge, team: Team, red_lead: Int) {
  spec bus = Round(ledge, team, [], red_lead: red_lead).bus(team)
  claim every obstacle in ledge.obstacles {
    obstacle.hazard.blocks != bus.side
      or bus.travelled + run_up <= team.place_after(obstacle.at) - reach
  }
}

// On any ledge, from either end and with any head start, a driver gets across by pressing at the
// same point of each run-up, however early or late that is.
pub proof fn a_bus_can_cross_without_a_snag(
  ledge: Ledge,
  team: Team,
  fares_behind: Int,
  foresight: Int,
) {
  require 0 <= foresight <= run_up
  claim dodge_along(ledge, team, fares_behind, foresight).has_arrived()
  claim dodge_along(ledge, team, fares_behind, foresight).snags.is_empty()
}

// Presses whenever there's something in the way this far ahead.
fn dodge_along(ledge: Ledge, team: Team, fares_behind: Int, foresight: Int) -> Bus {
  require 0 <= foresight <= run_up
  claim terminates
  claim never panics
  claim result.has_arrived() and result.snags.is_empty()

  var bus = Bus(team, head_start: head_start.distance(ledge, fares_behind))
  while bus.is_racing() {
    decreases ledge_length - bus.travelled
    invariant bus.team == team and not bus.is_unpicked() and bus.stall == 0 and bus.snags.is_empty()

    // Whatever blocks the bus's side is either behind it, or has only just come into sight.
    invariant every obstacle in ledge.obstacles {
      obstacle.hazard.blocks != bus.side
        or team.place_after(obstacle.at) + reach <= bus.travelled
        or team.place_after(obstacle.at) - reach >= bus.travelled + foresight - top_speed
    }

    if not ledge.is_clear(team.place_after(bus.travelled + foresight), bus.side) { bus.plunge() }
    bus.drive(ledge)
  }

  bus
}
