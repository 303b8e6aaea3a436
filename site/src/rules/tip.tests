import ./contest { Contest, Seats }
import ./racing { Race, meadow }

fn tips(race: Race) -> (Int, Int) {
  end = race.end()
  (end.red.tipped(), end.blue.tipped())
}

test "each band ends just short of a whole number of stitches" {
  roads = [-1, 0, 999, 1000, 1999, 2000, 2999, 3000]
  expect roads.map(road => band_at(road)?.fares else 0) == [0, 6, 6, 4, 4, 2, 2, 0]
}

test "the later a bus ducks, the more it's tipped" {
  (duck, fares, deliveries) =
    each((24_400, 0, (14, 8)), (25_000, 2, (14, 10)), (25_400, 4, (14, 12)), (25_900, 6, (12, 16)))
  race = meadow(blue: [duck, 31_000])
  expect tips(race) == (0, fares) and race.deliveries() == deliveries
}

test "a duck that ends half a stitch earns nothing" {
  race = meadow(blue: [24_200, 25_000, 25_500, 31_000])
  expect tips(race) == (0, 0) and race.deliveries() == (14, 8)
}

test "only a bus's first tip counts" {
  race = meadow(blue: [24_700, 24_750, 25_800, 31_000])
  expect tips(race) == (0, 2) and race.deliveries() == (12, 12)
}

test "a bus that follows its rival under is tipped for popping up" {
  race = meadow(red: [24_700, 26_000], blue: [24_400, 31_000])
  expect tips(race) == (6, 0) and race.deliveries() == (20, 8)
}

test "both buses can earn a tip in one round" {
  expect tips(meadow(red: [25_100, 26_200], blue: [24_700, 31_000])) == (6, 2)
}

test "the bus with right of way isn't tipped for ducking" {
  expect tips(meadow(red: [25_900, 31_000])) == (0, 0)
}

test "there's no tip for ducking during a wait nose to nose" {
  wait = meadow(red: [24_500, 24_700]).moments().filter(it => it.round().is_nose_to_nose)
  var start = copy wait[39]
  start.press(:red)
  race = Race { ..meadow(red: [24_500, 24_700, start.round().red.travelled, 31_000]), start }
  expect tips(race) == (0, 0) and race.deliveries() == (10, 12)
}

test "a computer driver is tipped too" {
  var contest = Contest(12, Seats { red: :bobbin, blue: :bobbin })
  while contest.round().road() > 5000 { contest.tick() }
  holder = contest.round().right_of_way()
  while contest.round().road() >= 0 { contest.tick() }
  expect [holder, holder.rival()].map(team => contest.round().bus(team).tip?.fares) == [none, 6]
}
