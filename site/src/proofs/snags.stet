// When a bus snags and when it squeezes by, so that a driver never has to choose between a snag and
// being unpicked.
import ../rules/bus { Bus, Team }
import ../rules/ledge { ledge_length }
import ../rules/round { Round }
import ./onlooker { are_close, watch }
import ./play { Play, after_a_tick }

// Near its rival, a bus that keeps to the other side of the cloth comes to no harm, whatever's
// there.
pub proof fn keeping_out_of_the_way_is_safe(round: Round, team: Team) {
  require are_close(round) and round.red.side != round.blue.side
  claim is_unharmed(round.bus(team), after_a_tick(round).bus(team))
}

// Rockfalls snag a bus on the front, and knots one on the back, unless it's close to its rival, has
// just been rethreaded, or has run into that one before. Nothing else in a tick holds it up or
// costs it anything, apart from a stall that has begun, a wait nose to nose, and being unpicked.
pub proof fn a_bus_snags_just_when_it_had_room_to_dodge(play: Play, team: Team) {
  spec onlooker = watch(play, team)
  spec is_excused = onlooker.is_close() or onlooker.is_just_rethreaded()
  spec next = after_a_tick(onlooker.round)
  spec (was, now) = (onlooker.round.bus(team), next.bus(team))

  require was.is_racing() and not now.is_unpicked()

  claim if next.is_nose_to_nose {
    now == was
  } else if onlooker.next_met() is not none and not is_excused {
    now.stall > 0 and now.stitch == 0 and now.travelled == was.travelled
  } else {
    step = if was.stall > 0 { 0 } else { min(was.speed(), ledge_length - was.travelled) }
    is_unharmed(was, now) and now.travelled == was.travelled + step
  }

  // The page marks a squeeze whenever this count goes up.
  spec is_squeeze = onlooker.next_met() is not none and is_excused
  claim now.squeezes.size == was.squeezes.size + if is_squeeze { 1 } else { 0 }
}

spec fn is_unharmed(was: Bus, now: Bus) -> Bool {
  not now.is_unpicked()
    and now.snags == was.snags
    and now.fares >= was.fares
    and now.stitch - was.stitch == now.travelled - was.travelled
    and now.stall == max(was.stall - 1, 0)
}
