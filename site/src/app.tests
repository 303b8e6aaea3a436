import test_tabs { BrowserTab, css, wait }
import ./canvas { Canvas, Shade }
import ./playing { open_menu, open_on_phone }

with test_tabs

test "the menu and its rules fit a phone" {
  tab = open_menu()
  tab.resize(360, 700)
  expect tab.texts(css("dt"))
    == ["One button", "Most fares wins", "Hold your line", "Tips for nerve"]
  expect tab.has_text(css(".rules"), "is soon rethreaded")
  expect not tab.overflows_horizontally(css("html, .menu"))
}

test "on an upright phone, Mute and Pause keep off the cloth, and so off its title" {
  tab = open_on_phone()
  expect not tab.bounding_box("Mute").overlaps(tab.bounding_box(css("canvas")))
  tab.tap("Race Mr Tack")
  for button in ["Mute", "Pause"] {
    box = tab.bounding_box(button)
    expect box.y >= 0.0 and not box.overlaps(tab.bounding_box(css("canvas")))
  }

  tab.tap("Pause")
  expect tab.is_visible("Carry on")
}

test "the sound stays off after a reload" {
  tab = open_menu()
  tab.click("Mute")
  tab.reload()
  tab.click("Unmute")
  expect tab.is_visible("Mute")
}

test "when storage is full, Mute works with no notice until the page is closed" {
  (first, second) = each(("Mute", "Unmute"), ("Unmute", "Mute"))
  tab = open_menu()
  if first == "Unmute" { tab.click("Mute") }
  tab.set_storage_full(true)
  tab.click(first)
  tab.hide()
  tab.show()
  tab.click("Race a friend")
  wait(1s)
  expect tab.is_visible(second) and not tab.has_text(css("body"), "couldn't be saved")
  tab.click(second)
  expect tab.is_visible(first) and not tab.has_text(css("body"), "couldn't be saved")
}

test "an address with a senseless pattern still gives a race" {
  tab = open_menu()
  tab.visit("/?pattern={each("tartan", "-1", "99999999999")}")
  tab.click("Race Mr Tack")
  expect tab.texts(css("h2")) == ["Goat Meadow 1 of 6"]
}

test "aimless clicking and typing breaks nothing" {
  set_time_limit(5m)
  open_menu().run_random_steps(25)
}

// The colours of the coats at the stops on the left half of the first ledge.
fn queue_after_starting_again(tab: BrowserTab) -> List<Shade> {
  tab.click("Pause")
  tab.click("Start again")
  wait(200ms)
  List.filled_by(10, stop => Canvas(tab).seen_at(3400 + 2100 * stop, 25.0))
}

test "each match has a new layout, unless the address names one" {
  set_time_limit(120s)
  (address, is_named) = each(("/", false), ("/?pattern=12", true))
  tab = open_menu()
  tab.visit(address)
  tab.click("Race a friend")
  first = queue_after_starting_again(tab)
  expect (queue_after_starting_again(tab) == first) == is_named
}
