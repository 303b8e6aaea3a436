// Whole races in pattern 12, in which a bus is unpicked.
import ./bus { Team }
import ./contest { delivered }
import ./racing { Race, faultless, laggard, meadow }
import ./round { Round }

// The round after each tick from the one in which the bus is unpicked, and how long that lasts.
fn from_unpicking(race: Race, team: Team) -> (List<Round>, Int) {
  rounds = race.rounds().filter(it => it.bus(team).fate is not :intact)
  (rounds, rounds.count(it => it.bus(team).is_unpicked()))
}

test "a bus is rethreaded where it was unpicked, a second later, and delivers what it then collects" {
  (rounds, wait) = from_unpicking(meadow(), :blue)
  bus = rounds[wait].blue
  expect wait == 200
    and bus.travelled == rounds[0].blue.travelled
    and (bus.travelled - 26_100).abs() < 50
  expect (bus.side, bus.fares, bus.stitch, bus.stall) == (:front, 0, 0, 0)
  expect meadow().deliveries() == (12, 5)
}

test "an unpicked bus's press changes nothing" {
  (rounds, _) = from_unpicking(meadow(), :blue)
  var round = copy rounds[100]
  round.press(:blue)
  expect round == rounds[100]
}

test "a tip is lost with the other fares" {
  race = meadow(blue: [25_900, 27_500])
  expect race.rounds().map(it => it.blue.fares).max() == 11
  expect race.end().blue.tipped() == 6 and race.deliveries() == (12, 5)
}

test "a bus that's unpicked on the back sets off on the front, and squeezes by a rockfall there" {
  race = Race { red: (faultless + [32_000]).sorted(), blue: laggard }
  (rounds, wait) = from_unpicking(race, :red)
  expect wait == 200 and (rounds[wait - 1].red.side, rounds[wait].red.side) == (:back, :front)
  squeeze = rounds.find_where(it => not it.red.squeezes.is_empty()) else panic("no squeeze")
  expect 15 <= squeeze - wait <= 25 and rounds[squeeze].gap() < -11_000
  expect race.end().red.holes[4..].map(hole => hole / 100) == [320, 320, 470, 535]
  expect race.end().red.snags.is_empty() and race.deliveries() == (2, 2)
}

test "a bus squeezes by a rockfall because its rival has just been rethreaded close behind it" {
  (rounds, wait) = from_unpicking(Race { leg: :pocket }, :blue)
  squeeze = rounds.find_where(it => not it.red.squeezes.is_empty()) else panic("no squeeze")
  expect squeeze > wait and rounds[squeeze - 1].gap() > -7200
}

test "a bus waits to be rethreaded until a snagged rival is wholly past" {
  (rounds, wait) = from_unpicking(Race { leg: :summit }, :red)
  expect 330 <= wait < 350 and rounds[..wait].any(it => it.blue.stall > 0)
  expect rounds[wait].gap() <= -3600 < rounds[wait - 1].gap()
}

test "head starts make up for one good dare, if nobody presses again" {
  var contest = meadow(blue: [25_900, 31_000]).finish()
  while contest.phase != :over { contest.tick() }
  expect contest.rounds.map(round => delivered(round, :red)) == [12, 11, 3, 1, 6, 0]
  expect contest.rounds.map(round => delivered(round, :blue)) == [16, 1, 6, 4, 0, 4]
  expect (contest.score(:red), contest.score(:blue)) == (33, 31)
}
