import ./bus { Team }
import ./contest { Contest, Seats, delivered }
import ./course { Leg }
import ./ledge { reach }
import ./racing { Race, meadow }
import ./round { Round }

expect [-20, -4, 0, 3, 4, 7, 8, 11, 12, 15, 16, 20, 500].map(behind => distance(Ledge(), behind))
  == [0, 0, 0, 0, 1000, 1000, 2000, 2000, 3000, 3000, 4000, 4000, 4000]

// Races the ledge whose countdown has begun, and goes on to the next one.
fn after_race(start: Contest, red: List<Int> = [], blue: List<Int> = []) -> Contest {
  Race { red, blue, start }.next_countdown()
}

fn starts(contest: Contest) -> (Int, Int) {
  (contest.round().red.travelled, contest.round().blue.travelled)
}

fn deliveries(contest: Contest) -> List<(Int, Int)> {
  finished = contest.rounds.filter(round => round.is_over())
  finished.map(round => (delivered(round, :red), delivered(round, :blue)))
}

test "when nobody presses, each bus in turn falls behind and gets a stitch" {
  granny = after_race(Contest(12, Seats {}))
  pocket = after_race(granny)
  scree = after_race(pocket)
  expect [granny, pocket, scree].map(starts) == [(0, 1000), (1000, 0), (0, 0)]
  expect deliveries(scree) == [(8, 3), (1, 11), (6, 3)]
}

test "exactly 4 behind gets a stitch, and 2 behind gets none" {
  four_behind = meadow(blue: [25_000, 31_000]).next_countdown()
  expect deliveries(four_behind) == [(14, 10)] and starts(four_behind) == (0, 1000)

  two_behind = meadow(blue: [25_400, 31_000]).next_countdown()
  expect starts(two_behind) == (0, 0)
  expect deliveries(after_race(two_behind)) == [(14, 12), (1, 9)]
}

test "23 behind gets 4 stitches, which aren't sewn and so don't win right of way" {
  granny = after_race(Contest(12, Seats {}), blue: [4000])
  pocket = after_race(granny, blue: [4000])
  expect starts(granny) == (0, 2000) and starts(pocket) == (0, 4000)

  var contest = copy pocket
  while contest.phase != :racing {
    contest.press(:blue)
    contest.tick()
    expect contest.round() == pocket.round()
  }

  expect Team.all.map(team => contest.round().bus(team).stitch) == [0, 0]
  contest.tick()
  expect starts(contest) == (24, 4024) and contest.round().right_of_way() == :red

  scree = after_race(contest)
  expect deliveries(scree) == [(10, 0), (13, 0), (3, 6)]
  expect scree.rounds[2].red.fate is not :intact
}

test "a close match has only two head starts" {
  var contest = meadow(blue: [25_900, 31_000]).next_countdown()
  while contest.phase != :over {
    contest = after_race(contest, red: if contest.leg() == :tangle { [30_000] } else { [] })
  }

  expect deliveries(contest) == [(12, 16), (11, 1), (3, 6), (1, 4), (2, 0), (0, 4)]
  expect contest.rounds.map(round => round.red.head_start) == [0, 1000, 0, 0, 0, 0]
  expect contest.rounds.map(round => round.blue.head_start) == [0, 0, 1000, 0, 0, 0]
}

// Running Scree's first rockfall is at 6,500 to 7,299, and The Tangle begins with a knot.
test "a head start is cut short only by a rockfall's run-up" (seed: u32) {
  ledges = Leg.all.map(leg => leg.lay_out(seed).ledge)
  on_scree = if ledges[3].obstacles[0].at < 7000 { 1000 } else { 2000 }
  expect ledges.map(ledge => distance(ledge, 16)) == [4000, 3000, 4000, on_scree, 4000, 0]
  expect ledges.map(ledge => distance(ledge, 4)) == [1000, 1000, 1000, 1000, 1000, 0]
}

test "however far behind, a driver who takes half a second to dive clears the first obstacle" (
  leg: Leg,
  seed: u32,
  red_lead: i8,
  team: Team,
) {
  ledge = leg.lay_out(seed).ledge
  var round = Round(ledge, leg.uphill(), [], red_lead: red_lead)
  for _ in 0..100 { round.tick() }
  first = ledge.obstacles[0]
  if first.hazard == :rockfall { round.press(team) }
  while round.bus(team).travelled < first.at + reach { round.tick() }
  expect round.bus(team).snags.is_empty()
}
