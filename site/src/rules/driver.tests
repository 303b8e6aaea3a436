import ./course { Leg }
import ./ledge { Hazard, Ledge }
import ./racing { ambushed_by_red }

// With no red driver, nobody presses red's button.
fn race(leg: Leg, red: Driver?, blue: Driver, seed: Int) -> Round {
  var round = leg.lay_out(seed)
  while not round.is_over() {
    if red is some(driver) and driver.presses(round, :red, 2 * seed) { round.press(:red) }
    if blue.presses(round, :blue, 2 * seed + 1) { round.press(:blue) }
    round.tick()
  }

  round
}

fn season(red: Driver?, blue: Driver) -> List<Round> {
  List.filled_by(60, seed => race(Leg.all[seed % 6], red, blue, seed))
}

test "each driver takes more fares than the gentler one before" {
  (gentler, harder) = each((Driver.mabel, Driver.tack), (Driver.tack, Driver.bobbin))
  rounds = season(gentler, harder)
  expect rounds.sum(round => round.red.fares) < rounds.sum(round => round.blue.fares)
}

test "even the gentlest driver beats a bus whose button is never pressed" {
  rounds = season(none, :mabel)
  expect rounds.sum(round => round.red.fares) < rounds.sum(round => round.blue.fares)
}

test "the gentle driver sometimes blunders, and the ruthless one doesn't hit the scenery" {
  rounds = season(:mabel, :bobbin)
  expect rounds.any(round => round.red.fate is not :intact)
  expect rounds.any(round => not round.red.snags.is_empty())
  expect season(:bobbin, :bobbin).all(round => round.red.snags + round.blue.snags == [])
}

// The rival dives, and the driver then hands it right of way by pressing twice. So the driver is
// safe on the front, but ducks for as long as it believes that the rival is there too.
test "a driver goes by the side that its rival has left, until its reaction time is up" {
  (driver, reaction) = each((Driver.mabel, 3000), (Driver.tack, 1800), (Driver.bobbin, 1000))
  team = each(Team.red, Team.blue)
  var round = Round(Ledge(), team.rival(), [])
  while round.gap() > 2000 + 2 * reaction { round.tick() }
  for presser in [team.rival(), team, team] { round.press(presser) }

  while round.bus(team.rival()).stitch < reaction - 100 { round.tick() }
  while round.bus(team.rival()).stitch < reaction {
    expect driver.presses(round, team, 1)
    round.tick()
  }

  while round.may_yet_meet() {
    expect not driver.presses(round, team, 1)
    round.tick()
  }
}

test "a driver on the back doesn't pop up in the same instant as a rival who gives way to it" (
  driver: Driver,
) {
  var round = Round(Ledge(), :blue, [])
  for team in Team.all { round.press(team) }
  while round.gap() >= bus_length { round.tick() }
  expect round.must_give_way(:red) and not driver.presses(round, :blue, 1)
  round.press(:red)
  expect not driver.presses(round, :blue, 1)
}

test "every driver holds its line with right of way, and the best one ducks in time without it" (
  driver: Driver,
  uphill: Team,
  seed: Int,
) {
  var round = Round(Ledge(), uphill, [])
  while round.may_yet_meet() {
    expect not driver.presses(round, uphill, seed)
    if round.gap() < bus_length { expect Driver.bobbin.presses(round, uphill.rival(), seed) }
    round.tick()
  }
}

// A tenth of a second at the least speed is 480.
test "no driver presses twice in a tenth of a second" {
  for round in season(:mabel, each(Driver.tack, Driver.bobbin)) {
    for holes in [round.red.holes, round.blue.holes] {
      for i in 1..holes.size { expect holes[i] - holes[i - 1] > 480 }
    }
  }
}

test "a driver who has just pressed can't press again at once, even to save itself" (
  driver: Driver,
) {
  var round = Round(Ledge(), :red, [])
  round.press(:blue)
  while round.gap() > 2000 { round.tick() }
  round.press(:blue)
  expect round.must_give_way(:blue) and not driver.presses(round, :blue, 1)
}

test "a snagged driver ducks during a wait, if it's quick enough to notice" {
  driver = each(Driver.tack, Driver.bobbin)
  var round = ambushed_by_red()
  while round.may_yet_meet() {
    if driver.presses(round, :blue, 1) { round.press(:blue) }
    round.tick()
  }

  expect not round.blue.is_unpicked()
}

type Gap = Int where 0 <= it <= 12_000
type Pause = Int where 0 <= it <= 40

// Anything is pressed as the buses close in, perhaps among obstacles, and the driver takes over.
test "the two quicker drivers never stand nose to nose for 0.4 seconds when they must give way" (
  hazard: Hazard?,
  uphill: Team,
  gap: Gap,
  presses: List<(Team, Pause)>,
  seed: Int,
) {
  var ledge = Ledge()
  if hazard is some(nearest) { expect ledge.add_pair(24_400, nearest) }
  var scramble = Round(ledge, uphill, [])
  while scramble.may_yet_meet() and scramble.gap() > gap + bus_length { scramble.tick() }
  for (team, pause) in presses {
    scramble.press(team)
    for _ in 0..pause { scramble.tick() }
  }

  for driver in [Driver.tack, Driver.bobbin] {
    for team in Team.all { expect longest_wait(scramble, driver, team, seed) < 80 }
  }
}

fn longest_wait(take round: Round, driver: Driver, team: Team, seed: Int) -> Int {
  var waited = 0, longest = 0
  while round.may_yet_meet() {
    if driver.presses(round, team, seed) { round.press(team) }
    round.tick()
    waited = if round.is_nose_to_nose and round.must_give_way(team) { waited + 1 } else { 0 }
    longest = max(longest, waited)
  }

  longest
}
