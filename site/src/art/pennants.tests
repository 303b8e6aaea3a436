import test_tabs { css, role, wait }
import ../canvas { Canvas }
import ../commentary { colour_name }
import ../following { Device, Follower }
import ../playing { open_game }
import ../rules/bus { Team, bus_length }
import ../rules/ledge { ledge_length }

with test_tabs

type Sign = gold_pennant | dark_pennant | crown

// What flies over a bus at this place. It streams to the left if `away` is -1, and right if it's 1.
fn signs_at(canvas: Canvas, place: Int, away: Int) -> List<Sign> {
  var signs = List<Sign>()
  growth = enlargement(canvas.shot.view(canvas.size, 1.0))
  hem = [500, 1000, 1500].map(out => canvas.seen_at(place + away * out, 60.0 + 3.5 * growth))
  if hem.all(shade => shade == :gold) { signs.push(:gold_pennant) }
  if hem.all(shade => shade == :dark) { signs.push(:dark_pennant) }
  crown_at = place + away * (850.0 * growth).to_int_clamped()
  if [31.0, 36.0].any(height => canvas.seen_at(crown_at, 60.0 + height * growth) == :gold) {
    signs.push(:crown)
  }

  signs
}

// This looks on the side of the bus that's away from its rival.
fn signs_over(game: Follower, team: Team) -> List<Sign> {
  is_on_the_left = (team == :red) == (game.round().gap() >= 0)
  signs_at(game.canvas, game.round().bus(team).place(), if is_on_the_left { -1 } else { 1 })
}

// Whether each end of a bus's stitch is laid on gold, as far as they aren't hidden by the bus, a
// rockfall or a frayed end. It's empty if they hide the whole stitch.
fn gilding(game: Follower, team: Team) -> List<Bool> {
  bus = game.round().bus(team)
  in_sight = List.filled_by(100, i => 2200 + 500 * i).filter(distance => {
    place = team.place_after(bus.travelled - distance)
    distance < min(bus.stitch - 700, 12_000) and game.round().ledge.is_clear(place, :front)
  })

  height = if team == :red { 8.5 } else { 0.5 }
  [in_sight.first(), in_sight.last()].filter_map(
    distance => game.seen_behind(team, try distance, height) == :gold
  )
}

fn expect_right_of_way(game: Follower, holder: Team, is_rival_warned: Bool = true) {
  expect signs_over(game, holder) == [:gold_pennant, :crown]
  expect signs_over(game, holder.rival()) == if is_rival_warned { [:dark_pennant] } else { [] }
  expect not gilding(game, holder).has(false) and not gilding(game, holder.rival()).has(true)
  expect game.tab.has_text(role(:status), "{colour_name(holder)} has right of way")
  expect game.tab.count(css(".gilded")) == 1 and game.tab.count(css(".{holder.name} .gilded")) == 1
}

// The buses stand still while they're snagged on the first rockfalls, from about 3.9 to 4.5
// seconds.
test "the bus with right of way flies gold, and the other is warned only on the same side" {
  tab = open_game()
  wait(4200ms)
  canvas = Canvas(tab)
  expect signs_at(canvas, 10_060, -1) == [:gold_pennant, :crown]
  expect signs_at(canvas, 45_940, 1) == [:dark_pennant]
  tab.press("l")
  wait(100ms)
  expect signs_at(canvas, 10_060, -1) == [:gold_pennant, :crown]
    and signs_at(canvas, 45_940, 1) == []
  expect [64.0, 72.0, 80.0].all(height => canvas.seen_at(46_500, height) is not :gold | :dark)
}

// Red has then come about 8,400, and blue 8,900.
test "the gold goes over to the other bus as soon as its stitch is the longer" {
  tab = open_game()
  wait(2400ms)
  tab.press("a")
  tab.press("a")
  wait(1300ms)
  canvas = Canvas(tab)
  expect signs_at(canvas, 8400, -1) == [:dark_pennant]
  expect signs_at(canvas, 47_100, 1) == [:gold_pennant, :crown]
  expect canvas.seen_at(4000, 9.0) != :gold and canvas.seen_at(52_000, 1.0) == :gold
}

// Nobody presses, so the bus that's climbing has right of way, apart from a moment when a head
// start makes it snag first.
test "on every ledge, right of way shows from afar, and in each frame just before the meeting" {
  set_time_limit(10m)
  var game = Follower()
  for climber in [Team.red, :blue, :red, :blue, :red, :blue] {
    for gap in [54_000, 25_000, 10_000] {
      game.run_until(contest => contest.round().may_yet_meet() and contest.round().gap() < gap)
      expect_right_of_way(game, climber)
    }

    var last_gilding = List<Bool>()
    while game.round().may_yet_meet() {
      expect_right_of_way(game, climber)
      last_gilding = gilding(game, climber)
      game.next_frame()
    }

    expect last_gilding == [true, true]
    expect game.tab.has_text(role(:status), "{colour_name(climber.rival())} is unpicked")
  }
}

test "the warning goes when a bus ducks, and the gold stays until the buses are past" {
  set_time_limit(5m)
  var game = Follower(device: each(Device.laptop, Device.phone))
  game.run_until(contest => contest.round().gap() < bus_length + 1000)
  expect_right_of_way(game, :red)
  game.press(:blue)
  game.next_frame()
  expect game.round().gap() < bus_length
  expect_right_of_way(game, :red, is_rival_warned: false)

  while game.round().gap() > -bus_length {
    expect signs_over(game, :red) == [:gold_pennant, :crown]
    game.next_frame()
  }

  expect signs_over(game, :red) == []
    and signs_over(game, :blue) == []
    and gilding(game, :red) == [false, false]
}

test "right of way shows for a meeting on the back, where the climbing bus dived later" {
  set_time_limit(5m)
  var game = Follower()
  game.run_until(contest => contest.phase == :racing)
  game.press(:blue)
  game.next_frame()
  game.press(:red)
  game.run_until(contest => contest.round().gap() < 10_000)
  while game.round().may_yet_meet() {
    expect_right_of_way(game, :blue)
    game.next_frame()
  }

  expect game.tab.texts(role(:status)) == ["Red is unpicked, and loses its fares."]
}

// Red follows blue through the cloth before either has sewn any stitch, and so wins the tie.
test "right of way shows all through a wait nose to nose, which is over in 0.6 seconds" {
  set_time_limit(5m)
  var game = Follower()
  game.run_until(contest => contest.round().gap() < bus_length + 1000)
  game.press(:blue)
  game.press(:red)
  for _ in 0..6 {
    game.next_frame()
    expect game.round().is_nose_to_nose
    expect_right_of_way(game, :red)
  }

  game.next_frame()
  expect game.tab.texts(role(:status)) == ["Blue is unpicked, and loses its fares."]
}

type Place = Int where 0 <= it <= ledge_length
type Width = Int where 200 <= it <= 4000

// The camera can be anywhere, since it lags behind the race.
test "wherever the buses and the camera are, each pennant keeps to its bus's half, under its crown" (
  leg: Leg,
  red_place: Place,
  blue_place: Place,
  looked_at: Place,
  shot_width: Width,
  screen_width: Width,
) {
  red = Bus(:red, head_start: red_place)
  blue = Bus(:blue, head_start: ledge_length - each(red_place, blue_place))
  shot = camera.Shot { centre: on_road(leg, looked_at), size: Point(F64(shot_width), 340.0) }
  view = shot.view(Point(F64(screen_width), 500.0), 1.0)
  (left, right) = if red.place() <= blue.place() { (red, blue) } else { (blue, red) }
  halfway = (on_road(leg, left.place()).x + on_road(leg, right.place()).x) / 2.0
  span = length * enlargement(view)
  for (bus, rival, side, edge) in [
    (left, right, -1.0, view.corner.x),
    (right, left, 1.0, view.far_corner.x),
  ] {
    Hang { hoist, outward } = hang(leg, bus, rival, view)
    expect outward == side and (hoist - halfway) * side >= 0.0

    // It stays on the screen if there's room for it there.
    if (edge - halfway) * side >= span { expect (edge - hoist) * side >= span }
    to_crown = (crown_place(leg, bus, rival, view).x - hoist) * side
    expect 15.0 * enlargement(view) < to_crown < span - 15.0 * enlargement(view)
  }
}
