import test_tabs { css, role }
import ../commentary { colour_name }
import ../following { Device, Follower }
import ../rules/bus { Team, bus_length }

with test_tabs

type Sign = gold_pennant | dark_pennant | crown

// Fluff can drift across any one point, so it takes two out of three to make a pennant.
fn signs_over(game: Follower, team: Team) -> List<Sign> {
  var signs = List<Sign>()
  growth = enlargement(game.shot.view(game.canvas, 1.0))
  hem = [500, 1000, 1500].map(distance => game.seen_behind(team, distance, 60.0 + 3.5 * growth))
  if hem.count(shade => shade == :gold) >= 2 { signs.push(:gold_pennant) }
  if hem.count(shade => shade == :dark) >= 2 { signs.push(:dark_pennant) }
  if [31.0, 36.0].any(height => game.seen_behind(team, 0, 60.0 + height * growth) == :gold) {
    signs.push(:crown)
  }

  signs
}

// Whether each end of a bus's stitch is laid on gold, as far as they aren't hidden by the bus, a
// rockfall or a frayed end. It's empty if they hide the whole stitch.
fn gilding(game: Follower, team: Team) -> List<Bool> {
  bus = game.round().bus(team)
  in_sight = List.filled_by(100, i => 2200 + 500 * i).filter(distance => {
    place = team.place_after(bus.travelled - distance)
    distance < min(bus.stitch - 700, 12_000) and game.round().ledge.is_clear(place, :front)
  })

  height = if team == :red { 8.5 } else { 0.5 }
  [in_sight.first(), in_sight.last()].filter_map(
    distance => game.seen_behind(team, try distance, height) == :gold
  )
}

fn expect_right_of_way(game: Follower, holder: Team, is_rival_warned: Bool = true) {
  expect signs_over(game, holder) == [:gold_pennant, :crown]
  expect signs_over(game, holder.rival()) == if is_rival_warned { [:dark_pennant] } else { [] }
  expect not gilding(game, holder).has(false) and not gilding(game, holder.rival()).has(true)
  expect game.tab.has_text(role(:status), "{colour_name(holder)} has right of way")
  expect game.tab.count(css(".gilded")) == 1 and game.tab.count(css(".{holder.name} .gilded")) == 1
}

// Nobody presses, so the bus that's climbing has right of way, apart from a moment when a head
// start makes it snag first.
test "on every ledge, right of way shows from afar, and in each frame just before the meeting" {
  set_time_limit(10m)
  var game = Follower()
  for climber in [Team.red, :blue, :red, :blue, :red, :blue] {
    for gap in [54_000, 25_000, 10_000] {
      game.run_until(contest => contest.round().may_yet_meet() and contest.round().gap() < gap)
      expect_right_of_way(game, climber)
    }

    var last_gilding = List<Bool>()
    while game.round().may_yet_meet() {
      expect_right_of_way(game, climber)
      last_gilding = gilding(game, climber)
      game.next_frame()
    }

    expect last_gilding == [true, true]
    expect game.tab.has_text(role(:status), "{colour_name(climber.rival())} is unpicked")
  }
}

test "the warning goes when a bus ducks, and the gold stays until the buses are past" {
  set_time_limit(5m)
  var game = Follower(device: each(Device.laptop, Device.phone))
  game.run_until(contest => contest.round().gap() < bus_length + 1000)
  expect_right_of_way(game, :red)
  game.press(:blue)
  game.next_frame()
  expect game.round().gap() < bus_length
  expect_right_of_way(game, :red, is_rival_warned: false)

  while game.round().gap() > -bus_length {
    expect signs_over(game, :red) == [:gold_pennant, :crown]
    game.next_frame()
  }

  expect signs_over(game, :red) == []
    and signs_over(game, :blue) == []
    and gilding(game, :red) == [false, false]
}

test "right of way shows for a meeting on the back, where the climbing bus dived later" {
  set_time_limit(5m)
  var game = Follower()
  game.run_until(contest => contest.phase == :racing)
  game.press(:blue)
  game.next_frame()
  game.press(:red)
  game.run_until(contest => contest.round().gap() < 10_000)
  while game.round().may_yet_meet() {
    expect_right_of_way(game, :blue)
    game.next_frame()
  }

  expect game.tab.texts(role(:status)) == ["Red is unpicked, and loses its fares."]
}

// Red follows blue through the cloth before either has sewn any stitch, and so wins the tie.
test "right of way shows all through a wait nose to nose, which is over in 0.6 seconds" {
  set_time_limit(5m)
  var game = Follower()
  game.run_until(contest => contest.round().gap() < bus_length + 1000)
  game.press(:blue)
  game.press(:red)
  for _ in 0..6 {
    game.next_frame()
    expect game.round().is_nose_to_nose
    expect_right_of_way(game, :red)
  }

  game.next_frame()
  expect game.tab.texts(role(:status)) == ["Blue is unpicked, and loses its fares."]
}
