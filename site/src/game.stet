// The match that's being played, and the ways in which the page can change it.
import router
import ./rules/bus { Team, ticks_a_second }
import ./rules/contest { Contest, Seats }

const tick_ms = 1000.0 / F64(ticks_a_second)

pub var contest = Contest(choose_pattern(), Seats {})

// Time that has passed, but doesn't yet add up to a tick.
var spare_ms = 0.0

// An address such as /?pattern=12 always gives the same mountain.
fn choose_pattern() -> u32 {
  asked = router.query("pattern")?.to_int() else -1
  u32.of(asked) else u32(Random.below(10_000))
}

pub fn advance(ms: F64) {
  @spare_ms += ms
  while @spare_ms >= tick_ms {
    @spare_ms -= tick_ms
    @contest.tick()
  }
}

pub fn press(team: Team) { @contest.press(team) }
