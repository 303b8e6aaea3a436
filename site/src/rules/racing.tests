// Helpers for the tests that play whole races between two people, in pattern 12.
import ./bus { Team }
import ./contest { Contest, Seats, delivered }
import ./course { Leg }
import ./round { Round }

// Each driver presses as soon as their bus has travelled each of these distances. A race with a
// `start` carries on from there.
pub data Race { leg: Leg = :summit, red: List<Int>, blue: List<Int>, start: Contest? = none }

// On Goat Meadow, both dodge the rockfalls, and blue must give way. These presses are added.
pub fn meadow(red: List<Int> = [], blue: List<Int> = []) -> Race {
  Race {
    leg: :meadow,
    red: (red + [9500, 15_000, 41_000, 46_500]).sorted(),
    blue: (blue + [9500, 16_000, 41_000, 46_500]).sorted(),
  }
}

// The match after every tick of the race.
pub fn Race.moments(self) -> List<Contest> {
  var contest = @start else Contest(12, Seats {}, first_leg: @leg)
  var moments = List<Contest>()
  while not contest.round().is_over() {
    for (team, presses) in [(Team.red, @red), (Team.blue, @blue)] {
      due = presses.get(contest.round().press_count(team)) else continue
      if contest.round().bus(team).travelled >= due { contest.press(team) }
    }

    contest.tick()
    moments.push(contest)
  }

  moments
}

// The match as the next countdown begins, or as it ends.
pub fn Race.next_countdown(self) -> Contest {
  var contest = @moments().pop() else panic("a race takes time")
  while contest.phase is :resting(_) { contest.tick() }
  contest
}

pub fn Race.end(self) -> Round {
  last = @moments().last() else panic("a race takes time")
  last.round()
}

pub fn Race.deliveries(self) -> (Int, Int) {
  end = @end()
  (delivered(end, :red), delivered(end, :blue))
}
