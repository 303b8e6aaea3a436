import test_tabs { BrowserTab, css, role, wait }
import ./canvas { Canvas }
import ./playing { buttons, figures, open_game, open_menu, open_on_phone }

with test_tabs

test "on a touch screen, the buttons name no keys" {
  (rival, red, blue) =
    each(("Mr Tack", "You Dive", "Mr Tack computer"), ("a friend", "Red Dive", "Blue Dive"))
  tab = open_on_phone()
  tab.tap("Race {rival}")
  expect buttons(tab) == [red, blue]
}

test "the words and the gilded figure follow the right of way" {
  tab = open_game()
  wait(2400ms)
  expect tab.texts(role(:status))
    == ["Red has right of way, as it's going uphill. Blue must give way!"]
  tab.press("a")
  expect tab.texts(role(:status)) == ["Blue has right of way. They're on opposite sides."]
  tab.press("a")

  // Forty ticks at the least speed make a stitch of 960.
  wait(200ms)
  expect tab.texts(role(:status)) == ["Blue has right of way. Red must give way!"]
  expect figures(tab, "red")[0] == "1.0"
  expect (tab.count(css(".red .gilded")), tab.count(css(".blue .gilded"))) == (0, 1)
}

// Each bus spills its first fare at a rockfall, and has two more near the middle. Blue reaches one
// gold passenger before they meet. Red takes 4 in gold and 2 more, spills 3, and picks up its
// last 3. Once it's rethreaded, blue takes 2, spills them and takes 3.
test "when neither gives way, blue is unpicked and scores only what it collects afterward" {
  set_time_limit(120s)
  tab = open_game()
  wait(7s)
  expect figures(tab, "red")[1..] == ["2", "0"] and figures(tab, "blue")[1..] == ["2", "0"]
  wait(1s)
  expect tab.texts(role(:status)) == ["Blue is unpicked, and loses its fares."]
  expect figures(tab, "blue")[1..] == ["0", "0"]
  wait(500ms)
  expect tab.texts(role(:status)) == ["Blue is rethreaded. Now bring the fares home."]
  wait(6s)
  expect tab.texts(role(:status)) == ["Red delivers 8 fares, and Blue 3."]
  wait(2s)
  expect tab.texts(css("h2")) == ["Granny Knot Bend 2 of 6"]
  expect figures(tab, "red") == ["0.0", "0", "8"] and figures(tab, "blue") == ["0.0", "0", "3"]
}

// Blue keeps its 2, misses the gold, takes 2, spills 3 and takes 3.
test "when blue ducks in time, both buses score" {
  set_time_limit(120s)
  tab = open_game()
  wait(6900ms)
  tab.press("l")
  wait(1300ms)
  expect tab.texts(role(:status)) == ["Safely past. Now bring the fares home."]
  tab.press("l")
  wait(5s)
  expect tab.texts(role(:status)) == ["Red delivers 10 fares, and Blue 4."]
}

const small_screens = [
  (320, 568), (390, 800), (568, 320), (640, 360), (744, 1133), (812, 375), (1100, 600),
]

fn expect_fit(tab: BrowserTab, height: Int) {
  expect not tab.overflows_horizontally(css("html, .tray, .tray div"))
  if tab.is_visible("Race again") { return }
  words = tab.bounding_box(css(".commentary span"))
  expect words.y + words.height <= F64(height)
  expect not tab.bounding_boxes(css("canvas, .cab")).any(box => box.overlaps(words))
}

test "all that a match says fits a small screen, upright or on its side" {
  set_time_limit(10m)
  tab = open_game(rival: "Mme Bobbin")
  var said = Set<List<Text>>()

  // There's no commentary beside the scorecard, which comes last.
  while not said.has([]) {
    wait(500ms)
    remark = tab.texts(css(".commentary span"))
    if said.has(remark) { continue }
    said.add(remark)
    for (width, height) in small_screens {
      tab.resize(width, height)
      expect_fit(tab, height)
    }

    // A small picture is quicker to draw.
    tab.resize(480, 320)
  }
}

fn wait_for_ledge(tab: BrowserTab, title: Str) {
  while not tab.has_text(css("h2"), title) { wait(500ms) }
}

test "on an upright phone, a head start is told in full and the bus stands that far along" {
  set_time_limit(5m)
  tab = open_game(rival: "Mme Bobbin")
  tab.resize(390, 800, pixel_ratio: 2.0)
  wait_for_ledge(tab, "Granny Knot Bend")
  expect figures(tab, "red") == ["0.0", "0", "6"] and figures(tab, "blue") == ["0.0", "0", "18"]
  expect tab.texts(role(:status))
    == ["You get a head start of 3 stitches. Purple knots block the back. Cross them on the front."]
  expect_fit(tab, 800)

  // A bus reaches 1.8 stitches each way, and red's thread would lie 4 above the middle of the road.
  granny = Canvas(tab, leg: :granny)
  expect [700, 1800, 4200, 5300].map(place => granny.seen_at(place, 15.0) == :red)
    == [false, true, true, false]
  expect [200, 500, 800].all(place => granny.seen_at(place, 4.0) == :pale)

  tab.click("Pause")
  tab.click("Start again")
  wait(200ms)
  expect tab.texts(role(:status)) == ["Dive under the rockfall, then pop up for the passengers."]
  expect Canvas(tab).seen_at(0, 15.0) == :red and Canvas(tab).seen_at(2400, 15.0) != :red
}

test "a computer driver's head start is told too, and fits a small screen" {
  set_time_limit(5m)
  tab = open_menu()
  tab.visit("/?pattern=6")
  tab.click("Race Aunt Mabel")
  tab.resize(480, 320)
  wait_for_ledge(tab, "The Pocket")
  expect tab.texts(role(:status)) == [
    "Aunt Mabel gets a head start of 2 stitches. The first to pop up takes the front. Don't come up under them!",
  ]
  for (width, height) in small_screens {
    tab.resize(width, height)
    expect_fit(tab, height)
  }
}
