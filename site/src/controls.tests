// test/presses.py tries what these can't, such as every pair of inputs together.
import test_tabs { css, role, wait }
import ./playing { buttons, open_game }

with test_tabs

test "each friend's key moves their own bus, once however long it's held" {
  tab = open_game()
  tab.press("a")
  wait(2400ms)
  expect buttons(tab) == ["Red Dive A", "Blue Dive L"]
  tab.key_down("a")
  tab.key_repeat("a")
  expect buttons(tab) == ["Red Pop up A", "Blue Dive L"]
  tab.press("shift+l")
  tab.key_up("a")
  tab.press("ctrl+a")
  expect buttons(tab) == ["Red Pop up A", "Blue Pop up L"]
}

test "two fingers can press at once, on the buttons or on the halves of the cloth" {
  tab = open_game()
  wait(2400ms)
  tab.finger_down(css(".red button"), 20.0, 20.0)
  tab.finger_down(css("canvas"), 800.0, 300.0, finger: 2)
  tab.finger_up()
  tab.finger_up(finger: 2)
  expect buttons(tab) == ["Red Pop up A", "Blue Pop up L"]
  tab.finger_down(css("canvas"), 100.0, 300.0)
  tab.cancel_touch()
  expect buttons(tab) == ["Red Dive A", "Blue Pop up L"]
}

test "a click, a tap or Enter on a button is one press" {
  tab = open_game()
  wait(2400ms)
  tab.click(css(".blue button"))
  expect buttons(tab)[1] == "Blue Pop up L"
  tab.tap(css(".blue button"))
  expect buttons(tab)[1] == "Blue Dive L"
  tab.press_in(css(".blue button"), "enter")
  expect buttons(tab)[1] == "Blue Pop up L"
}

test "alone, every control drives red, and Space counts once on a focused button" {
  tab = open_game(rival: "Mr Tack")
  wait(2400ms)
  tab.press("l")
  expect buttons(tab) == ["You Pop up Space", "Mr Tack computer"]
  tab.press_in(css(".red button"), "space")
  expect buttons(tab)[0] == "You Dive Space"
}

test "after the Pause button has been used, Space still dives" {
  tab = open_game(rival: "Aunt Mabel")
  wait(3s)
  tab.click("Pause")
  tab.click("Carry on")
  tab.press("space")
  expect buttons(tab)[0] == "You Pop up Space" and not tab.is_visible(role(:dialog))
}

test "a race stays paused until a key is pressed afresh, whichever was held as it paused" {
  set_time_limit(120s)
  key = each("escape", "enter", "space")
  tab = open_game()
  wait(3s)
  tab.key_down(key)
  if key != "escape" { tab.click("Pause") }
  for _ in 0..3 { tab.key_repeat(key) }
  tab.key_up(key)
  expect tab.is_visible(role(:dialog))
  tab.press(key)
  expect not tab.is_visible(role(:dialog))
}

test "Escape is known on a keyboard that swaps it with Caps Lock" {
  expect key_name(KeyEvent { key: "Escape", code: "CapsLock" }) == "Escape"
}

test "each of the game's keys is known wherever it is, and another alphabet's by its place" (
  code: Text,
) {
  for (key, name) in [("a", "a"), ("L", "l"), (" ", " "), ("Escape", "Escape")] {
    expect key_name(KeyEvent { key, code }) == name
  }

  expect key_name(KeyEvent { key: "ф", code }) == code
}
