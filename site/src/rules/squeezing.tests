// Whole races in pattern 12, in which the buses meet at an obstacle.
import ./racing { Race, faultless, laggard }
import ./stepping { over_a_knot }

test "a bus squeezes by a rockfall as its rival passes under it, and goes on when they part" {
  expect Race { red: faultless, blue: laggard }.deliveries() == (18, 2)
  expect Race { red: laggard, blue: faultless }.deliveries() == (2, 18)
}

test "a bus that dives onto its rival to miss the rockfall is unpicked at once" {
  race = Race { red: (faultless + [32_000]).sorted(), blue: laggard }
  dive = race.rounds().first_where(it => it.red.holes.size == 5) else panic("no dive")
  expect dive.red.is_unpicked()
  expect race.deliveries() == (2, 2)
}

test "a bus squeezes by a rockfall just after it has unpicked its rival" {
  expect Race { red: faultless, blue: [8500, 16_500] }.deliveries() == (18, 0)
}

test "a bus snags on the rockfall if its rival is long past" {
  prompt: List<Int> = [2500, 8500, 18_000, 38_000, 47_000, 53_500]
  expect Race { red: faultless, blue: prompt }.deliveries() == (15, 4)
}

test "a bus squeezes by a knot with its rival right overhead" {
  race = Race {
    leg: :tangle,
    red: [10_000, 16_000, 28_000, 46_000],
    blue: [2000, 8000, 40_000, 46_000],
  }

  expect race.deliveries() == (11, 7)
}

// The buses close by 62 in a tick.
test "a dive into a knot snags in the last tick before the buses are close, and not in the next" {
  (gap, snags, squeezes) = each((7262, 1, 0), (7200, 0, 1))
  var round = over_a_knot(gap)
  round.press(:red)
  round.tick()
  expect (round.red.snags.size, round.red.squeezes.size) == (snags, squeezes)
}

test "a stall runs its course after the buses have come close" {
  var round = over_a_knot(7262)
  snagged_at = round.red.travelled
  round.press(:red)
  for _ in 0..=120 { round.tick() }
  expect round.red.travelled == snagged_at and round.gap() < 3600
  round.tick()
  expect round.red.travelled > snagged_at and round.red.squeezes.is_empty()
}

test "what one bus has squeezed by can still snag the other" {
  var round = over_a_knot(7200)
  round.press(:red)
  while round.gap() > -7200 { round.tick() }
  round.press(:blue)
  round.tick()
  expect round.blue.stall > 0 and round.blue.snags == round.red.squeezes
}
