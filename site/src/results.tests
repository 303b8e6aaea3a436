import test_tabs { becomes_true, css, wait }
import ./art/camera
import ./art/layout { hairpin }
import ./playing { colour_on_cloth, figures, open_game, shade }
import ./rules/course { Leg }

with test_tabs

// Nobody presses, so every meeting is a tie, and the bus that's going downhill is unpicked.
test "a whole match ends in a sampler and a scorecard, and then another can begin" {
  set_time_limit(5m)
  tab = open_game()
  tab.resize(480, 320)
  wait(80s)
  expect becomes_true(10s, () => tab.is_visible("Race again"))
  tab.resize(1700, 1500)
  tab.press("space")
  wait(300ms)

  expect tab.texts(css("tr")) == [
    "Ledge Red Blue",
    "Goat Meadow 8 unpicked",
    "Granny Knot Bend unpicked 9",
    "The Pocket 4 unpicked",
    "Running Scree unpicked 4",
    "The Tangle 6 unpicked",
    "Needle's Eye unpicked 4",
  ]
  expect tab.texts(css("h2")) == ["Red wins, 18 to 17"]
  bends =
    Leg.all[..5].map(leg => shade(colour_on_cloth(tab, camera.whole_sampler, hairpin(leg)[10])))
  expect bends == [:red, :blue, :red, :blue, :red]

  // The browser encodes the picture in real time, so only the test's own limit can bound this wait.
  tab.click("Save the sampler")
  while tab.downloads().is_empty() { wait(100ms) }
  expect tab.downloads().map(file => file.name) == ["right-of-stitch-12.png"]

  // A PNG gives its width and height from its sixteenth byte, and a blank one would be tiny.
  saved = tab.downloads()[0]
  expect saved.body.size > 1_000_000
  expect saved.body.be32(16) == 2160 and saved.body.be32(20) == 2940

  tab.click("Race again")
  expect tab.texts(css("h2")) == ["Goat Meadow 1 of 6"] and figures(tab, "red") == ["0.0", "0", "0"]
}
