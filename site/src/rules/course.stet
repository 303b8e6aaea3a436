// The six legs of the mountain road, each laid out a little differently for every match.
import random { Rng }
import ./bus { Team }
import ./ledge { Hazard, Ledge, ledge_length, middle }
import ./passenger { Passenger }
import ./round { Round }

// `gold_pairs` is how many pairs of gold passengers flank the one in the very middle.
pub table Leg | title: Str         | gold_pairs: Int {
  meadow      | "Goat Meadow"      | 1
  granny      | "Granny Knot Bend" | 2
  pocket      | "The Pocket"       | 1
  scree       | "Running Scree"    | 2
  tangle      | "The Tangle"       | 2
  summit      | "Needle's Eye"     | 3
}

// A leg's obstacles from one end to the middle, with the earliest place for each. Where a rockfall
// is close to the middle, both buses come at each other on the back, with little time to decide.
table plan(leg: Leg) -> List<(Hazard, Int)> {
  :meadow => [(:rockfall, 12_000)]
  :granny => [(:rockfall, 8000), (:knot, 18_000)]
  :pocket => [(:knot, 9000), (:rockfall, 19_400)]
  :scree  => [(:rockfall, 6500), (:rockfall, 16_500)]
  :tangle => [(:knot, 5000), (:rockfall, 13_000), (:knot, 21_000)]
  :summit => [(:rockfall, 5200), (:knot, 13_200), (:rockfall, 21_200)]
}

const most_drift = 800
const first_stop = 3400
const last_stop = middle - 5000
const stop_spacing = 2100
const gold_spacing = 1200

// The road doubles back at each hairpin, so the teams take turns to climb.
pub fn Leg.uphill(self) -> Team {
  if Int(self) % 2 == 0 { :red } else { :blue }
}

pub fn Leg.lay_out(self, seed: Int) -> Round {
  claim never panics
  claim result.ledge.obstacles.size == 2 * plan(self).size
  claim result.red.travelled == 0 and result.blue.travelled == 0

  var rng = random.stream(seed, Int(self))
  var ledge = Ledge()
  for (hazard, earliest) in plan(self) {
    if not ledge.add_pair(earliest + rng.below(most_drift), hazard) {
      panic("a leg's plan is too crowded")
    }
  }

  Round(ledge, @uphill(), regulars(ledge, edit rng) + gold_queue(@gold_pairs))
}

// Each regular has a twin at the other end of the ledge, who waits for the other bus.
fn regulars(ledge: Ledge, edit rng: Rng) -> List<Passenger> {
  var passengers = List<Passenger>()
  for at in first_stop..=last_stop by stop_spacing {
    if not has_standing_room(ledge, at) { continue }
    team: Team = if rng.chance(0.6) { :red } else { :blue }
    passengers.push(Passenger { at, waits_for: team })
    passengers.push(Passenger { at: ledge_length - at, waits_for: team.rival() })
  }

  passengers
}

table distance_kept(hazard: Hazard) -> Int {
  :rockfall => 2500
  :knot     => 1500
}

fn has_standing_room(ledge: Ledge, place: Int) -> Bool {
  ledge.obstacles.all(obstacle => (obstacle.at - place).abs() >= distance_kept(obstacle.hazard))
}

fn gold_queue(pairs: Int) -> List<Passenger> {
  List.filled_by(2 * pairs + 1, i => Passenger { at: middle + (i - pairs) * gold_spacing })
}
