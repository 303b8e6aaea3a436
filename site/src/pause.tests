import test_tabs { role, wait }
import ./playing { buttons, figures, open_game }

with test_tabs

test "a paused race stands still, ignores the keys, and carries on from where it was" {
  tab = open_game()
  wait(3s)
  tab.press("escape")
  stopped_at = figures(tab, "red")
  tab.press("a")
  wait(2s)
  tab.press("escape")
  expect not tab.is_visible(role(:dialog))
  expect figures(tab, "red") == stopped_at and buttons(tab)[0] == "Red Dive A"
  wait(200ms)
  expect figures(tab, "red") != stopped_at
}

test "leaving the tab pauses a race, but not the menu" {
  tab = open_game()
  tab.hide()
  tab.show()
  tab.click("Change rival")
  tab.hide()
  tab.show()
  expect tab.is_visible("Choose your rival") and not tab.is_visible(role(:dialog))
}

test "starting again keeps the rival, and drops the fares" {
  tab = open_game(rival: "Mme Bobbin")
  wait(6s)
  tab.click("Pause")
  tab.click("Start again")
  expect buttons(tab)[1] == "Mme Bobbin computer" and figures(tab, "blue") == ["0.0", "0", "0"]
  wait(3s)
  expect figures(tab, "blue")[0] != "0.0"
}
