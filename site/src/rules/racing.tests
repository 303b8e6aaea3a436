// How the tests of the rules script a race, and the races that several of them share.
import ./bus { Team }
import ./contest { Contest, Seats, delivered }
import ./course { Leg }
import ./round { Round }

// What a race's presses are timed by. A press is due once its bus has travelled so far, once so
// many ticks have passed since "Go!", or once the gap between the buses is under so much.
pub type Timing = travelled | ticks | gap

// A race between two people, in pattern 12. One with a `start` carries on from there. Each driver
// presses once in a tick at most, and if both do, `first` is the quicker.
pub data Race {
  leg: Leg = :summit,
  timing: Timing = :travelled,
  red: List<Int> = [],
  blue: List<Int> = [],
  first: Team = :red,
  start: Contest? = none,
}

fn Race.is_due(self, round: Round, team: Team) -> Bool {
  mark = (if team == :red { @red } else { @blue }).get(round.press_count(team)) else return false
  match @timing {
    :travelled => round.bus(team).travelled >= mark
    :ticks => round.clock >= mark
    :gap => round.gap() < mark
  }
}

fn Race.make_presses(self, edit contest: Contest) {
  for team in [@first, @first.rival()] {
    if @is_due(contest.round(), team) { contest.press(team) }
  }
}

// The match as it starts, and after every tick of the countdown and the race.
pub fn Race.moments(self) -> List<Contest> {
  var contest = @start else Contest(12, Seats {}, first_leg: @leg)
  var moments: List<Contest> = [contest]
  while not contest.round().is_over() {
    @make_presses(edit contest)
    contest.tick()
    moments.push(contest)
  }

  moments
}

// The round at "Go!", and after every tick from there.
pub fn Race.rounds(self) -> List<Round> {
  @moments().filter(it => it.phase is not :countdown(_)).map(it => copy it.round())
}

// The round after so many ticks, and the presses that are then due.
pub fn Race.round_at(self, tick: Int) -> Round {
  moments = @moments()
  var contest = copy moments.first_where(it => it.round().clock == tick) else panic("it's over")
  @make_presses(edit contest)
  contest.round()
}

// The match as the race ends.
pub fn Race.finish(self) -> Contest { @moments().pop() else panic("there's always a start") }

// The match as the next countdown begins, or as it ends.
pub fn Race.next_countdown(self) -> Contest {
  var contest = @finish()
  while contest.phase is :resting(_) { contest.tick() }
  contest
}

pub fn Race.end(self) -> Round { @finish().round() }

pub fn Race.deliveries(self) -> (Int, Int) {
  end = @end()
  (delivered(end, :red), delivered(end, :blue))
}

// On Goat Meadow, both dodge the rockfalls, and blue must give way. These presses are added.
pub fn meadow(red: List<Int> = [], blue: List<Int> = []) -> Race {
  Race {
    leg: :meadow,
    red: (red + [9500, 15_000, 41_000, 46_500]).sorted(),
    blue: (blue + [9500, 16_000, 41_000, 46_500]).sorted(),
  }
}

// On Needle's Eye, this driver makes no mistake, and reaches the rockfall at 32,500 on the front.
pub const faultless: List<Int> = [2500, 8500, 18_000, 24_000, 47_000, 53_500]

// This one snags twice early on, and so is still passing under the other at that rockfall.
pub const laggard: List<Int> = [8500, 38_000, 47_000, 53_500]

// Red's last press puts it on the side of the snagged blue bus, which it's touching. Neither has
// any stitch, and red is climbing.
pub fn ambushed_by_red() -> Round {
  Race { leg: :tangle, timing: :ticks, red: [379, 582, 1121], blue: [48, 515, 810] }.round_at(1121)
}
