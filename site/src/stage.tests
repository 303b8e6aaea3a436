import test_tabs { wait }
import ./canvas { Canvas }
import ./playing { figures, open_game }

with test_tabs

// After 1.5 seconds of driving a bus has come about 8,200, or 7,900 if it dived at the start.
test "a bus and its thread show on the front, and vanish under the linen at a press" {
  tab = open_game()
  canvas = Canvas(tab)
  wait(2400ms)
  tab.press("a")
  wait(1300ms)
  expect canvas.seen_at(4000, 4.0) == :pale and canvas.seen_at(7800, 14.0) != :red
  expect canvas.seen_at(52_000, -4.0) == :blue and canvas.seen_at(47_800, 14.0) == :blue
  tab.press("a")
  wait(200ms)
  expect canvas.seen_at(8800, 14.0) == :red
}

test "rockfalls and passengers are drawn where they are, and a passenger goes on boarding" {
  tab = open_game()
  canvas = Canvas(tab)
  wait(500ms)
  expect [12_246, 43_754].map(place => canvas.seen_at(place, 10.0)) == [:dark, :dark]
  expect [3400, 9700, 28_000, 52_600].map(place => canvas.seen_at(place, 22.0))
    == [:blue, :red, :gold, :red]
  wait(5500ms)
  expect [3400, 9700].map(place => canvas.seen_at(place, 22.0)) == [:blue, :pale]
}

test "the second ledge shows its knots through the linen" {
  set_time_limit(120s)
  tab = open_game()
  wait(16s)
  expect [18_382, 37_618].map(place => Canvas(tab, leg: :granny).seen_at(place, 19.0))
    == [:purple, :purple]
}

test "a rival chosen from the menu drives blue, and dives under the first rockfall" {
  tab = open_game(rival: "Mme Bobbin")
  canvas = Canvas(tab)
  wait(5600ms)
  expect canvas.seen_at(50_000, -4.0) == :blue and canvas.seen_at(45_300, -4.0) != :blue
}

test "a snag leaves a gap in the thread" {
  tab = open_game()
  canvas = Canvas(tab)
  wait(6s)
  expect canvas.seen_at(8500, 4.0) == :red and canvas.seen_at(10_060, 4.0) == :pale
}

// With nobody pressing, blue is unpicked at 29,800 after about 7.1 seconds.
test "an unpicked bus bursts into fluff, and leaves only its outline until it's rethreaded" {
  set_time_limit(120s)
  tab = open_game()
  canvas = Canvas(tab)
  wait(7600ms)
  air = List.filled_by(80, i => 26_000 + 100 * i)
  expect air.count(place => canvas.seen_at(place, 66.0) == :blue) >= 3
  wait(500ms)
  expect canvas.seen_at(30_000, 14.0) != :blue
  wait(300ms)
  expect canvas.seen_at(30_000, 14.0) == :blue
  wait(2700ms)
  expect air.count(place => canvas.seen_at(place, 66.0) == :blue) == 0
  expect canvas.seen_at(29_800, 23.0) == :pale
}

// The buses are 1.1 seconds from meeting, and in a tenth of a second each comes about 650.
test "three frames that take a second each move the race on by only three tenths" {
  set_time_limit(120s)
  tab = open_game()
  wait(6s)
  expect figures(tab, "blue")[0] == "8.3"
  tab.set_frame_rate(1)
  wait(3s)
  expect figures(tab, "blue")[0] == "10.2"

  // The lost time isn't made up afterward.
  tab.set_frame_rate(10)
  wait(300ms)
  expect figures(tab, "blue")[0] == "12.3"
}

// After the countdown of 2.1 seconds, 80 ticks make a stitch of 1,958.
test "the race runs at the same speed on a slow screen and a fast one" {
  set_time_limit(120s)
  tab = open_game()
  wait(2s)
  tab.set_frame_rate(each(10, 60, 120))
  wait(501ms)
  expect figures(tab, "red")[0] == "2.0"
}
