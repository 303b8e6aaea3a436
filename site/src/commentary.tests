import ./rules/contest { Seats }
import ./rules/driver
import ./rules/racing { Race, meadow }

fn played_out(seats: Seats) -> Contest {
  var contest = Contest(12, seats)
  while contest.phase != :over { contest.tick() }
  contest
}

test "the verdict names a computer that wins, and puts its score first" {
  contest = played_out(Seats { blue: :bobbin })
  expect verdict(contest) == "Mme Bobbin wins, {contest.score(:blue)} to {contest.score(:red)}"
}

test "the verdict speaks to a person who wins alone" {
  var contest = Contest(12, Seats { blue: :mabel })
  while contest.phase != :over {
    if driver.Driver.bobbin.presses(contest.round(), :red, 1) { contest.press(:red) }
    contest.tick()
  }

  expect verdict(contest) == "You win, {contest.score(:red)} to {contest.score(:blue)}"
}

expect verdict(Contest(12, Seats {})) == "A tie, at 0 each"

test "the scorecard gives a rethreaded bus's fares" {
  contest = meadow().finish()
  expect scorecard(contest)[0]
    == ScoreLine { ledge: "Goat Meadow", red: "12", blue: "5 (unpicked)" }
}

// All that's said in a match in which nobody presses.
fn remarks(rival: Driver, pattern: u32 = 12) -> Set<Text> {
  var contest = Contest(pattern, Seats { blue: rival }), said = Set<Text>()
  while contest.phase != :over {
    contest.tick()
    said.add(remark(contest))
  }

  said
}

test "against the computer, the commentary never says Red or Blue" {
  for driver in Driver.all {
    for words in remarks(driver) {
      expect not words.contains("Red") and not words.contains("Blue")
    }
  }
}

test "the commentary speaks to a person who plays alone" {
  said = remarks(:tack)
  expect said.has("You have right of way, as you're going uphill. Mr Tack must give way!")
  expect said.has("You have right of way. Mr Tack must give way!")
  expect said.has("Mr Tack has right of way. You're on opposite sides.")
  expect remarks(:tack, pattern: 2).has("You deliver 1 fare, and Mr Tack 19.")
  expect remarks(:bobbin).has("You are unpicked, and lose your fares.")
  expect remarks(:bobbin).has("You are rethreaded. Now bring the fares home.")
}

test "a computer driver is he or she, and is unpicked and rethreaded like anyone" {
  expect remarks(:tack).has("Mr Tack has right of way, as he's going uphill. You must give way!")
  said = remarks(:mabel, pattern: 1)
  expect said.has("Aunt Mabel has right of way, as she's going uphill. You must give way!")
  expect said.has("Aunt Mabel is unpicked, and loses her fares.")
  expect said.has("Aunt Mabel is rethreaded. Now bring the fares home.")
}

test "a countdown tells of a head start, if there is one, before the ledge's advice" {
  var contest = Contest(12, Seats {})
  var said: List<Text> = [remark(contest)]
  for _ in 0..3 {
    contest = Race { start: contest }.next_countdown()
    said.push(remark(contest))
  }

  expect said == [
    "Dive under the rockfall, then pop up for the passengers.",
    "Blue gets a head start of 1 stitch. Purple knots block the back. Cross them on the front.",
    "Red gets a head start of 1 stitch. The first to pop up takes the front. Don't come up under them!",
    "A long stitch gathers speed. A snag breaks it, and spills fares.",
  ]
}

// Red is over 16 behind on each of the last three ledges.
test "the commentary gives a head start that's been cut short as it really is" {
  said = remarks(:tack)
  expect said.has("You get a head start of 2 stitches. {advice(:scree)}")
  expect said.has("You get a head start of 4 stitches. {advice(:tangle)}")
  expect said.has(advice(:summit))
}
