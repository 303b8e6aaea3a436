import test_tabs { wait }
import ./playing { open_game, seen_at }

with test_tabs

// After 1.5 seconds of driving a bus has come about 8,200, or 7,900 if it dived at the start.
test "a bus and its thread show on the front, and vanish under the linen at a press" {
  tab = open_game()
  wait(2400ms)
  tab.press("a")
  wait(1300ms)
  expect seen_at(tab, 4000, 4.0) == :pale and seen_at(tab, 7800, 14.0) != :red
  expect seen_at(tab, 52_000, -4.0) == :blue and seen_at(tab, 47_800, 14.0) == :blue
  tab.press("a")
  wait(200ms)
  expect seen_at(tab, 8800, 14.0) == :red
}
