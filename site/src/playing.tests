// Helpers for the tests that play the game in a browser.
import test_tabs { BrowserTab, TestColor, css, open_blank_tab }
import ./art/camera { Shot }
import ./art/layout { on_road }
import ./art/point { Point }
import ./rules/bus { Team }
import ./rules/course { Leg }

// In pattern 12, each bus has the same first ledge ahead of it. There's a rockfall at 12,246, its
// own passengers wait at 9,700, 16,000, 22,300, 35,800, 37,900, 48,400, 50,500 and 52,600, and the
// gold ones wait at 26,800, 28,000 and 29,200.
//
// With motion reduced the camera holds still, so a test knows where on the screen to look.
pub fn open_menu() -> BrowserTab {
  tab = open_blank_tab()
  tab.resize(960, 600)
  tab.set_reduced_motion(true)
  tab.visit("/?pattern=12")
  tab.set_frame_rate(10)
  tab
}

pub fn open_on_phone() -> BrowserTab {
  tab = open_blank_tab()
  tab.add_touch_screen()
  tab.resize(390, 800)
  tab.visit("/?pattern=12")
  tab
}

pub fn open_game(rival: Str = "a friend") -> BrowserTab {
  tab = open_menu()
  tab.click("Race {rival}")
  tab
}

pub fn colour_on_cloth(tab: BrowserTab, shot: Shot, at: Point) -> TestColor {
  box = tab.bounding_box(css("canvas"))
  screen = Point(box.width, box.height)
  (scale, corner) = (shot.scale(screen), shot.corner(screen))
  tab.color_at(css("canvas"), (at.x - corner.x) * scale, (at.y - corner.y) * scale)
}

pub type Shade = red | blue | gold | purple | dark | pale

pub fn shade(colour: TestColor) -> Shade {
  (r, g, b) = (colour.r, colour.g, colour.b)
  if r > 2 * g { return :red }
  if b > 2 * r { return :blue }
  if r > 190 and g > b + 70 { return :gold }
  if min(r, b) > g + 15 { return :purple }
  if max(r, max(g, b)) < 150 { :dark } else { :pale }
}

// How far a pixel leans toward a team's colour, which still shows through linen or tissue paper.
pub fn tint(colour: TestColor, team: Team) -> Int {
  if team == :red { colour.r - max(colour.g, colour.b) } else { colour.b - colour.r }
}

// What's drawn at a place on the leg that's being raced, this high above the middle of the road.
pub fn seen_at(tab: BrowserTab, place: Int, height: F64, leg: Leg = :meadow) -> Shade {
  shade(colour_on_cloth(tab, camera.whole_ledge(leg), on_road(leg, place).moved(0.0, -height)))
}

// A pennant has lettering on it, so this looks at several heights.
pub fn pennant_at(tab: BrowserTab, place: Int) -> Shade {
  shades = [64.0, 72.0, 80.0].map(height => seen_at(tab, place, height))
  if shades.has(:gold) { :gold } else if shades.has(:dark) { :dark } else { :pale }
}

pub fn buttons(tab: BrowserTab) -> List<Text> { tab.texts(css(".cab button")) }

// A bus's stitch, the fares aboard it and its score.
pub fn figures(tab: BrowserTab, team: Str) -> List<Text> { tab.texts(css(".{team} dd")) }
