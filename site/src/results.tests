import test_tabs { BrowserTab, becomes_true, css, role, wait }
import ./art/camera
import ./art/layout { hairpin, on_road }
import ./art/point { Point }
import ./canvas { Canvas, Shade }
import ./playing { buttons, figures, open_game }
import ./rules/course { Leg }

with test_tabs

fn sampler_on(tab: BrowserTab) -> Canvas { Canvas(tab, shot: camera.whole_sampler) }

// Reads back a line of so many letters in cross stitch, which is centred on a point.
fn words_at(sampler: Canvas, count: Int, centre: Point, size: F64, thread: Shade) -> Text {
  var words = ""
  for index in 0..count {
    var crosses = ""
    for row in -3..=3 {
      for column in -2..=2 {
        at = centre.moved(F64(6 * index - 3 * (count - 1) + column) * size, F64(row) * size)
        crosses.add(if sampler.seen_on_cloth(at) == thread { "#" } else { "." })
      }

      crosses.add(" ")
    }

    words.add(letter(crosses.trim()))
  }

  words
}

table letter(crosses: Str) -> Str {
  ".###. #...# #...# ##### #...# #...# #...#" => "A"
  "####. #...# #...# ####. #...# #...# ####." => "B"
  ".###. #...# #.... #.... #.... #...# .###." => "C"
  "####. #...# #...# #...# #...# #...# ####." => "D"
  "##### #.... #.... ####. #.... #.... #####" => "E"
  "#...# #..#. #.#.. ##... #.#.. #..#. #...#" => "K"
  "#.... #.... #.... #.... #.... #.... #####" => "L"
  "#...# ##.## #.#.# #.#.# #...# #...# #...#" => "M"
  "####. #...# #...# ####. #.#.. #..#. #...#" => "R"
  ".#### #.... #.... .###. ....# ....# ####." => "S"
  "##### ..#.. ..#.. ..#.. ..#.. ..#.. ..#.." => "T"
  "#...# #...# #...# #...# #...# #...# .###." => "U"
  "..#.. .##.. ..#.. ..#.. ..#.. ..#.. .###." => "1"
  ".###. #...# ....# ...#. ..#.. .#... #####" => "2"
  ".###. #...# ....# ..##. ....# #...# .###." => "3"
  "...#. ..##. .#.#. #..#. ##### ...#. ...#." => "4"
  ".###. #...# #...# .#### ....# ....# .###." => "9"
  "..... ..... ..... ..... ..... ..... ....." => " "
  else                                        => "?"
}

fn names_at_foot(sampler: Canvas, blue_letters: Int) -> List<Text> {
  [
    words_at(sampler, 7, Point(310.0, 1790.0), 6.5, :red),
    words_at(sampler, blue_letters, Point(1130.0, 1790.0), 6.5, :blue),
  ]
}

// Red's total and blue's, each with a star if it's under a crown.
fn totals_at_foot(sampler: Canvas) -> List<Text> {
  [(610.0, Shade.red), (830.0, Shade.blue)].map(((x, thread)) => {
    crown = if sampler.seen_on_cloth(Point(x, 1744.0)) == :gold { "*" } else { "" }
    words_at(sampler, 2, Point(x, 1790.0), 9.0, thread) + crown
  })
}

// A small picture is quicker to draw, and a large one can be read.
fn play_out(tab: BrowserTab) {
  tab.resize(480, 320)
  while not tab.is_visible("Race again") { wait(2s) }
  tab.resize(2200, 2030)
  wait(300ms)
}

// The countdown takes 2.1 seconds, and a tick 5 milliseconds.
fn open_game_at(tick: Int) -> BrowserTab {
  tab = open_game()
  wait(2100ms + 5ms * tick)
  tab
}

// This is the README's first match.
test "when nobody presses, blue wins by one fare, and a link opens the same pattern" {
  set_time_limit(5m)
  tab = open_game()
  play_out(tab)
  expect tab.texts(css("tbody tr")) == [
    "Goat Meadow 8 3 (unpicked)",
    "Granny Knot Bend 1 (unpicked) 11",
    "The Pocket 6 3 (unpicked)",
    "Running Scree 1 (unpicked) 4",
    "The Tangle 8 0 (unpicked)",
    "Needle's Eye 0 (unpicked) 4",
  ]
  expect tab.texts(css("h2")) == ["Blue wins, 25 to 24"]
  expect tab.texts(css(".choices + p")) == ["This was pattern 12."]
  expect tab.attribute("pattern 12", "href") == "?pattern=12"
  expect tab.attribute("pattern 12", "target") == "_blank"
}

test "a bus that finishes on the back comes up, and a tied match has no crown" {
  set_time_limit(5m)
  tab = open_game_at(1640)
  tab.press("l")
  while not tab.has_text(role(:status), "delivers") { wait(100ms) }
  wait(300ms)
  expect tab.texts(role(:status)) == ["Red delivers 8 fares, and Blue 2."]
  expect buttons(tab)[1] == "Blue Pop up L"
  expect [-1200, 1200].map(place => Canvas(tab).seen_at(place, 15.0)) == [:blue, :blue]

  play_out(tab)
  expect tab.texts(css("h2")) == ["A tie, at 24 each"]
    and totals_at_foot(sampler_on(tab)) == ["24", "24"]
}

test "a tied ledge's hairpin is gold, and the sampler's foot crowns the winner and names the buses" {
  set_time_limit(5m)
  tab = open_game_at(1020)
  tab.press("a")
  play_out(tab)
  expect tab.texts(css("tbody tr"))[0] == "Goat Meadow 4 4 (unpicked)"
  sampler = sampler_on(tab)
  expect sampler.seen_on_cloth(hairpin(:meadow)[10]) == :gold
  expect tab.texts(css("h2")) == ["Red wins, 23 to 21"] and totals_at_foot(sampler) == ["23*", "21"]
  expect names_at_foot(sampler, 8) == ["RED BUS", "BLUE BUS"]
}

test "the verdict, the scorecard and the sampler's foot name a computer driver" {
  set_time_limit(5m)
  tab = open_game(rival: "Mr Tack")
  play_out(tab)
  expect tab.texts(css("h2")) == ["Mr Tack wins, 90 to 33"]
  expect tab.texts(css("thead th")) == ["Ledge", "You", "Mr Tack"]
  expect names_at_foot(sampler_on(tab), 7) == ["RED BUS", "MR TACK"]
}

// The tenths of a second between presses, with which both dodge the first ledge's rockfalls, and
// blue ducks just in time to earn 6.
const dare = [
  (38, "a"), (0, "l"), (11, "a"), (1, "l"), (18, "l"), (10, "l"), (10, "a"), (7, "l"), (4, "a"),
  (7, "l"),
]

// The only press after that is red's, 30 stitches along The Tangle. A head start wins each bus one
// meeting, and the other three are ties, which the bus that's going downhill loses.
test "a whole match ends in a sampler and a scorecard, and then another can begin" {
  set_time_limit(5m)
  tab = open_game()
  tab.resize(480, 320)
  for (tenths, key) in dare {
    wait(100ms * tenths)
    tab.press(key)
  }

  wait(58_400ms)
  tab.press("a")
  wait(22s)
  expect becomes_true(10s, () => tab.is_visible("Race again"))
  tab.resize(2200, 2030)
  tab.press("space")
  wait(300ms)

  expect tab.texts(css("tr")) == [
    "Ledge Red Blue",
    "Goat Meadow 12 16",
    "Granny Knot Bend 11 1 (unpicked)",
    "The Pocket 3 (unpicked) 6",
    "Running Scree 1 (unpicked) 4",
    "The Tangle 2 0 (unpicked)",
    "Needle's Eye 0 (unpicked) 4",
  ]
  expect tab.texts(css("h2")) == ["Blue wins, 31 to 29"]
  sampler = sampler_on(tab)
  bends = Leg.all[..5].map(leg => sampler.seen_on_cloth(hairpin(leg)[10]))
  expect bends == [:blue, :red, :blue, :blue, :red]
  expect words_at(sampler, 1, on_road(:pocket, 56_000).moved(0.0, -80.0), 5.2, :red) == "3"
  expect words_at(sampler, 1, on_road(:granny, 0).moved(0.0, -80.0), 5.2, :blue) == "1"
  expect totals_at_foot(sampler) == ["29", "31*"]

  // The browser encodes the picture in real time, so only the test's own limit can bound this wait.
  tab.click("Save the sampler")
  while tab.downloads().is_empty() { wait(100ms) }
  expect tab.downloads().map(file => file.name) == ["right-of-stitch-12.png"]

  // A PNG gives its width and height from its sixteenth byte, and a blank one would be tiny.
  saved = tab.downloads()[0]
  expect saved.body.size > 1_000_000
  expect saved.body.be32(16) == 2160 and saved.body.be32(20) == 2940

  wait(2s)
  tab.click("Race again")
  expect tab.texts(css("h2")) == ["Goat Meadow 1 of 6"] and figures(tab, "red") == ["0.0", "0", "0"]

  // Each bus reaches 1.8 stitches from its own end.
  wait(200ms)
  expect [-1200, 1200, 54_800, 57_200].map(place => Canvas(tab).seen_at(place, 15.0))
    == [:red, :red, :blue, :blue]
}

// Where the results' buttons appear, there was a cloth to tap only a frame before.
test "a second of late taps and keys doesn't sweep the sampler away, wherever they land" {
  set_time_limit(5m)
  tab = open_game(rival: "Mme Bobbin")
  tab.resize(640, 360)
  wait(80s)
  expect not tab.is_visible("Race again")
  while not tab.is_visible("Race again") { wait(100ms) }

  for _ in 0..3 {
    for button in tab.bounding_boxes(css(".results button")) {
      tab.finger_down(css("main"), button.x + button.width / 2.0, button.y + button.height / 2.0)
      tab.finger_up()
      expect tab.is_visible("Save the sampler")
    }

    wait(500ms)
  }

  wait(500ms)
  for key in ["space", "enter", "a", "l"] { tab.press(key) }
  tab.tap("Change rival")
  expect tab.is_visible("Choose your rival")
}
