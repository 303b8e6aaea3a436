// ledge.stet proves that there's room to dodge each obstacle. This proves that a bus can use it,
// for one obstacle after another, and it's never run.
import ./bus { Bus, Team, top_speed }
import ./ledge { Ledge, ledge_length, reach, run_up }

// On any ledge and from either end, a driver gets across by pressing at the same point of each
// run-up, however early or late that is.
pub proof fn a_bus_can_cross_without_a_snag(ledge: Ledge, team: Team, foresight: Int) {
  require 0 <= foresight <= run_up
  claim dodge_along(ledge, team, foresight).has_arrived()
  claim dodge_along(ledge, team, foresight).snags.is_empty()
}

// Presses whenever there's something in the way this far ahead.
fn dodge_along(ledge: Ledge, team: Team, foresight: Int) -> Bus {
  require 0 <= foresight <= run_up
  claim terminates
  claim never panics
  claim result.has_arrived() and result.snags.is_empty()

  var bus = Bus(team)
  while bus.is_racing() {
    decreases ledge_length - bus.travelled
    invariant bus.team == team and not bus.is_unpicked and bus.stall == 0 and bus.snags.is_empty()

    // Whatever blocks the bus's side is either behind it, or has only just come into sight.
    invariant every obstacle in ledge.obstacles {
      obstacle.hazard.blocks != bus.side
        or team.place_after(obstacle.at) + reach <= bus.travelled
        or team.place_after(obstacle.at) - reach >= bus.travelled + foresight - top_speed
    }

    if not ledge.is_clear(team.place_after(bus.travelled + foresight), bus.side) { bus.plunge() }
    bus.drive(ledge)
  }

  bus
}
