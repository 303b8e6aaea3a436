import ./course { Leg }

// With no red driver, nobody presses red's button.
fn race(leg: Leg, red: Driver?, blue: Driver, seed: Int) -> Round {
  var round = leg.lay_out(seed)
  while not round.is_over() {
    if red is some(driver) and driver.presses(round, :red, 2 * seed) { round.press(:red) }
    if blue.presses(round, :blue, 2 * seed + 1) { round.press(:blue) }
    round.tick()
  }

  round
}

fn season(red: Driver?, blue: Driver) -> List<Round> {
  List.filled_by(60, seed => race(Leg.all[seed % 6], red, blue, seed))
}

test "each driver takes more fares than the gentler one before" {
  (gentler, harder) = each((Driver.mabel, Driver.tack), (Driver.tack, Driver.bobbin))
  rounds = season(gentler, harder)
  expect rounds.sum(round => round.red.fares) < rounds.sum(round => round.blue.fares)
}

test "even the gentlest driver beats a bus whose button is never pressed" {
  rounds = season(none, :mabel)
  expect rounds.sum(round => round.red.fares) < rounds.sum(round => round.blue.fares)
}

test "the gentle driver sometimes blunders, and the ruthless one doesn't hit the scenery" {
  rounds = season(:mabel, :bobbin)
  expect rounds.any(round => round.red.is_unpicked)
  expect rounds.any(round => not round.red.snags.is_empty())
  expect season(:bobbin, :bobbin).all(round => round.red.snags + round.blue.snags == [])
}
