import test_tabs { css }
import ./playing { open_menu }

with test_tabs

test "the menu and its rules fit a phone" {
  tab = open_menu()
  tab.resize(360, 700)
  expect tab.texts(css("dt")) == ["One button", "Most fares wins", "Hold your line"]
  expect not tab.overflows_horizontally(css("html, .menu"))
}

test "the sound stays off after a reload" {
  tab = open_menu()
  tab.click("Mute")
  tab.reload()
  tab.click("Unmute")
  expect tab.is_visible("Mute")
}
