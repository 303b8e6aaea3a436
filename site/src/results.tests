import test_tabs { BrowserTab, becomes_true, css, wait }
import ./art/camera
import ./art/layout { hairpin, on_road }
import ./art/point { Point }
import ./playing { Shade, colour_on_cloth, figures, open_game, seen_at, shade }
import ./rules/course { Leg }

with test_tabs

// Reads back the figure that's cross-stitched around a point, a row at a time.
fn figure_at(tab: BrowserTab, centre: Point, size: F64, thread: Shade) -> Text {
  List
    .filled_by(7, row => {
      List
        .filled_by(5, column => {
          at = centre.moved(F64(column - 2) * size, F64(row - 3) * size)
          if shade(colour_on_cloth(tab, camera.whole_sampler, at)) == thread { "#" } else { "." }
        })
        .join("")
    })
    .join(" ")
}

const one = "..#.. .##.. ..#.. ..#.. ..#.. ..#.. .###."
const three = ".###. #...# ....# ..##. ....# #...# .###."
const nine = ".###. #...# #...# .#### ....# ....# .###."

// The tenths of a second between presses, with which both dodge the first ledge's rockfalls, and
// blue ducks just in time to earn 6.
const dare = [
  (38, "a"), (0, "l"), (11, "a"), (1, "l"), (18, "l"), (10, "l"), (10, "a"), (7, "l"), (4, "a"),
  (7, "l"),
]

// The only press after that is red's, 30 stitches along The Tangle. A head start wins each bus one
// meeting, and the other three are ties, which the bus that's going downhill loses.
test "a whole match ends in a sampler and a scorecard, and then another can begin" {
  set_time_limit(5m)
  tab = open_game()
  tab.resize(480, 320)
  for (tenths, key) in dare {
    wait(100ms * tenths)
    tab.press(key)
  }

  wait(58_400ms)
  tab.press("a")
  wait(22s)
  expect becomes_true(10s, () => tab.is_visible("Race again"))
  tab.resize(2200, 2030)
  tab.press("space")
  wait(300ms)

  expect tab.texts(css("tr")) == [
    "Ledge Red Blue",
    "Goat Meadow 12 16",
    "Granny Knot Bend 11 1 (unpicked)",
    "The Pocket 3 (unpicked) 6",
    "Running Scree 1 (unpicked) 4",
    "The Tangle 2 0 (unpicked)",
    "Needle's Eye 0 (unpicked) 4",
  ]
  expect tab.texts(css("h2")) == ["Blue wins, 31 to 29"]
  bends =
    Leg.all[..5].map(leg => shade(colour_on_cloth(tab, camera.whole_sampler, hairpin(leg)[10])))
  expect bends == [:blue, :red, :blue, :blue, :red]
  expect figure_at(tab, on_road(:pocket, 56_000).moved(0.0, -80.0), 5.2, :red) == three
  expect figure_at(tab, on_road(:granny, 0).moved(0.0, -80.0), 5.2, :blue) == one

  // These are the last figures of the two totals, and the winner's crown.
  expect figure_at(tab, Point(637.0, 1790.0), 9.0, :red) == nine
  expect figure_at(tab, Point(857.0, 1790.0), 9.0, :blue) == one
  expect shade(colour_on_cloth(tab, camera.whole_sampler, Point(830.0, 1744.0))) == :gold

  // The browser encodes the picture in real time, so only the test's own limit can bound this wait.
  tab.click("Save the sampler")
  while tab.downloads().is_empty() { wait(100ms) }
  expect tab.downloads().map(file => file.name) == ["right-of-stitch-12.png"]

  // A PNG gives its width and height from its sixteenth byte, and a blank one would be tiny.
  saved = tab.downloads()[0]
  expect saved.body.size > 1_000_000
  expect saved.body.be32(16) == 2160 and saved.body.be32(20) == 2940

  wait(2s)
  tab.click("Race again")
  expect tab.texts(css("h2")) == ["Goat Meadow 1 of 6"] and figures(tab, "red") == ["0.0", "0", "0"]

  // Each bus reaches 1.8 stitches from its own end.
  wait(200ms)
  expect [-1200, 1200, 54_800, 57_200].map(place => seen_at(tab, place, 15.0))
    == [:red, :red, :blue, :blue]
}

// Where the results' buttons appear, there was a cloth to tap only a frame before.
test "a second of late taps and keys doesn't sweep the sampler away, wherever they land" {
  set_time_limit(5m)
  tab = open_game(rival: "Mme Bobbin")
  tab.resize(640, 360)
  wait(80s)
  expect not tab.is_visible("Race again")
  while not tab.is_visible("Race again") { wait(100ms) }

  for _ in 0..3 {
    for button in tab.bounding_boxes(css(".results button")) {
      tab.finger_down(css("main"), button.x + button.width / 2.0, button.y + button.height / 2.0)
      tab.finger_up()
      expect tab.is_visible("Save the sampler")
    }

    wait(500ms)
  }

  wait(500ms)
  for key in ["space", "enter", "a", "l"] { tab.press(key) }
  tab.tap("Change rival")
  expect tab.is_visible("Choose your rival")
}
