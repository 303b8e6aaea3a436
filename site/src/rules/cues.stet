// What has happened between two moments of a match, for the page to mark with fluff and noise.
import ./bus { Team, bus_length, fares_spilled }
import ./contest { Contest }
import ./ledge { Side, one_stitch }
import ./round { Round }

pub type Cue =
  | counted
  | set_off
  | plunged(team: Team, to: Side)
  | ducked_late(team: Team)
  | tipped(team: Team, fares: Int)
  | boarded(team: Team, fares: Int)
  | snagged(team: Team, fares_lost: Int)
  | squeezed(team: Team)
  | hooted(team: Team)
  | unpicked(team: Team, fares_lost: Int)
  | rethreaded(team: Team)
  | arrived(team: Team)
  | finished

const hooting_gap = 13 * one_stitch
const close_shave = bus_length + 2 * one_stitch

pub fn between(before: Contest, after: Contest) -> List<Cue> {
  match (before.phase, after.phase) {
    (_, :countdown(_)) if not is_same_beat(before, after) => [:counted]
    // A head start can put a bus beside a passenger, who boards in the race's first tick.
    (:countdown(_), :racing) => [Cue.set_off] + of_buses(before.round(), after.round())
    (:racing, :racing | :resting(_)) => of_buses(before.round(), after.round())
    (:resting(_), :over) => [:finished]
    else => []
  }
}

// A match that has taken another's place begins its own count, even from the same number.
fn is_same_beat(before: Contest, after: Contest) -> Bool {
  after.serial == before.serial and after.index == before.index and after.count() == before.count()
}

fn of_buses(before: Round, after: Round) -> List<Cue> {
  Team.all.flat_map(team => of_bus(before, after, team))
}

fn of_bus(before: Round, after: Round, team: Team) -> List<Cue> {
  (was, now) = (before.bus(team), after.bus(team))
  var cues = List<Cue>()
  if was.is_unpicked() and not now.is_unpicked() { cues.push(:rethreaded(team)) }
  if now.squeezes.size > was.squeezes.size { cues.push(:squeezed(team)) }

  // A tip comes with a press, so it's aboard before anything else happens.
  tip = now.tipped() - was.tipped()
  aboard = was.fares + tip
  if tip > 0 { cues.push(:tipped(team, tip)) }
  if now.is_unpicked() and not was.is_unpicked() { return cues + [:unpicked(team, aboard)] }

  if after.press_count(team) > before.press_count(team) { cues.push(:plunged(team, now.side)) }
  if tip == 0 and now.side != was.side and is_threatened(before, team, close_shave) {
    cues.push(:ducked_late(team))
  }

  has_snagged = now.snags.size > was.snags.size
  spilled = if has_snagged { min(aboard, fares_spilled) } else { 0 }
  taken = now.fares - aboard + spilled
  if taken > 0 { cues.push(:boarded(team, taken)) }
  if has_snagged { cues.push(:snagged(team, spilled)) }
  if hoots(after, team) and not hoots(before, team) { cues.push(:hooted(team)) }
  if now.has_arrived() and not was.has_arrived() { cues.push(:arrived(team)) }
  cues
}

fn is_threatened(round: Round, team: Team, gap: Int) -> Bool {
  round.must_give_way(team) and round.gap() < gap
}

fn hoots(round: Round, team: Team) -> Bool { is_threatened(round, team.rival(), hooting_gap) }
