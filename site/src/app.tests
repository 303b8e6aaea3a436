import test_tabs { css }
import ./playing { open_menu }

with test_tabs

test "the menu and its rules fit a phone" {
  tab = open_menu()
  tab.resize(360, 700)
  expect tab.texts(css("dt")) == ["One button", "Most fares wins", "Hold your line"]
  expect not tab.overflows_horizontally(css("html, .menu"))
}

test "the sound stays off after a reload" {
  tab = open_menu()
  tab.click("Mute")
  tab.reload()
  tab.click("Unmute")
  expect tab.is_visible("Mute")
}

test "an address with a senseless pattern still gives a race" {
  tab = open_menu()
  tab.visit("/?pattern={each("tartan", "-1", "99999999999")}")
  tab.click("Race Mr Tack")
  expect tab.texts(css("h2")) == ["Goat Meadow 1 of 6"]
}

test "aimless clicking and typing breaks nothing" {
  set_time_limit(5m)
  open_menu().run_random_steps(25)
}
