import ./contest { Seats }
import ./racing { Race, faultless, laggard, meadow }

// The cues of a race, as a page would get them that shows only every so many ticks.
fn told_in_frames(moments: [Contest], frame_ticks: Int) -> List<Cue> {
  var cues = List<Cue>()
  for frame in 1..=(moments.size - 1) / frame_ticks {
    cues += between(moments[(frame - 1) * frame_ticks], moments[frame * frame_ticks])
  }

  cues
}

// All that's told of Goat Meadow, if blue presses at these gaps and red never does.
fn told_if_blue_ducks(gaps: List<Int>) -> List<Cue> {
  told_in_frames(Race { leg: :meadow, timing: :gap, blue: gaps }.moments(), 1)
}

test "a head-on meeting is told in order, and each thing once" {
  expect told_if_blue_ducks([]).filter(cue => cue is not :boarded(_, _)) == [
    :counted, :counted, :set_off, :snagged(:red, 1), :snagged(:blue, 1), :hooted(:red),
    :unpicked(:blue, 4), :rethreaded(:blue), :snagged(:red, 3), :snagged(:blue, 2), :arrived(:red),
    :arrived(:blue),
  ]
}

test "only a late duck is a close shave, and one that earns a tip is told as that instead" {
  expect told_if_blue_ducks([3600]).has(:ducked_late(:blue))
  expect told_if_blue_ducks([4000]).filter(cue => cue is :ducked_late(_) | :tipped(_, _))
    == [:tipped(:blue, 6)]
  early = told_if_blue_ducks([9000])
  expect early.has(:plunged(:blue, :back)) and not early.has(:ducked_late(:blue))
}

// In pattern 0 the far rockfall reaches to 45,719, and a passenger waits for red at 46,300.
test "a passenger who boards in the instant of a snag is told too" {
  var before = Contest(0, Seats {})
  for distance in [40_000, 45_400] {
    while before.round().red.travelled < distance { before.tick() }
    before.press(:red)
  }

  var after = copy before
  after.tick()
  expect after.round().red.fares == before.round().red.fares - 2
  expect between(before, after) == [:boarded(:red, 1), :snagged(:red, 3)]
}

// Red starts The Tangle 4 stitches along, and a passenger waits for it at 3,400.
test "a passenger who boards at the very start is told, after the start itself" {
  var before = Contest(12, Seats { blue: :tack })
  while before.leg() != :tangle or before.phase != :countdown(1) { before.tick() }
  var after = copy before
  for _ in 0..2 { after.tick() }
  expect between(before, after) == [:set_off, :boarded(:red, 1)]
}

fn fares_told(cue: Cue, team: Team) -> Int {
  match cue {
    :boarded(whose, fares) | :tipped(whose, fares) if whose == team => fares
    :snagged(whose, lost) | :unpicked(whose, lost) if whose == team => -lost
    else => 0
  }
}

type FrameTicks = Int where 1 <= it <= 20
type Haste = Int where 0 <= it <= 2000

// The driver dives for each rockfall and pops up after it, doing both too soon by `haste`.
test "the gains and losses that are told add up to the fares aboard" (
  seed: u32,
  frame_ticks: FrameTicks,
  team: Team,
  haste: Haste,
) {
  var contest = Contest(seed, Seats {})
  while contest.phase != :over {
    before = copy contest
    bus = before.round().bus(team)
    is_clear = before.round().ledge.is_clear(team.place_after(bus.travelled + haste), :front)
    if is_clear != (bus.side == :front) { contest.press(team) }
    for _ in 0..frame_ticks { contest.tick() }

    told = between(before, contest).sum(cue => fares_told(cue, team))
    expect bus.fares + told == contest.rounds[before.index].bus(team).fares
  }
}

test "a squeeze is told once, and not as a snag, at any frame rate" {
  (race, team) = each(
    (Race { red: faultless, blue: laggard }, Team.red),
    (Race { red: laggard, blue: faultless }, Team.blue),
    (Race { red: faultless, blue: [8500, 16_500] }, Team.red),
  )

  moments = race.moments()
  for frame_ticks in 1..=20 {
    cues = told_in_frames(moments, frame_ticks)
    expect cues.filter(cue => cue is :squeezed(_)) == [:squeezed(team)]
    expect not cues.any(cue => cue is :snagged(whose, _) and whose == team)
  }
}

// Red has only just reached the knot, at 32,034, when it pops up under blue.
test "a squeeze is told even if the bus is unpicked in the same frame" {
  moments =
    Race { leg: :tangle, red: [10_000, 16_000, 28_000, 32_100], blue: [2000, 8000] }.moments()
  for frame_ticks in 1..=20 {
    cues = told_in_frames(moments, frame_ticks)
    expect cues.filter(cue => cue is :squeezed(_) | :unpicked(_, _))
      == [:squeezed(:red), :unpicked(:red, 11)]
  }
}

test "a tip is told once, and is among the fares lost even in the same frame" {
  pop_up = each(25_900, 27_500)
  moments = meadow(blue: [25_900, pop_up]).moments()
  for frame_ticks in 1..=20 {
    cues = told_in_frames(moments, frame_ticks)
    expect cues.filter(cue => cue is :ducked_late(_) | :tipped(_, _)) == [:tipped(:blue, 6)]
    loss = cues.find_where(cue => cue is :unpicked(:blue, _)) else panic("blue got by")
    expect cues[..loss + 1].sum(cue => fares_told(cue, :blue)) == 0
  }
}

test "a bus that's rethreaded from the back is told once, and not as a press" {
  moments = Race { red: faultless[..4] + [32_000], blue: laggard }.moments()
  for frame_ticks in 1..=20 {
    cues = told_in_frames(moments, frame_ticks)
    loss = cues.find_where(cue => cue is :unpicked(:red, _)) else panic("red got by")
    expect cues[loss..].filter(cue => cue is :rethreaded(_) | :plunged(:red, _) | :squeezed(:red))
      == [:rethreaded(:red), :squeezed(:red)]
  }
}

type Age = Int where 1 <= it <= 3000

test "a countdown has three beats, whatever the match before it was doing" (
  earlier_seats: Seats,
  seats: Seats,
  age: Age,
  frame_ticks: FrameTicks,
) {
  var before = Contest(12, earlier_seats)
  var contest = Contest(12, seats, serial: 1)
  var cues = List<Cue>()
  for _ in 0..age { before.tick() }
  while contest.phase != :racing {
    for _ in 0..frame_ticks { contest.tick() }
    cues += between(before, contest)
    before = contest
  }

  expect cues == [:counted, :counted, :counted, :set_off]
}

test "a match that's started again on the second ledge's first beat has a first beat of its own" {
  var before = Contest(12, Seats {})
  while before.index == 0 { before.tick() }
  expect between(before, Contest(12, Seats {}, serial: 1)) == [:counted]
}
