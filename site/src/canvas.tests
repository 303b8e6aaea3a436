// How the page's tests read the canvas back.
import test_tabs { BrowserTab, TestColor, css }
import ./art/camera { Shot }
import ./art/layout { on_road }
import ./art/point { Point }
import ./rules/bus { Team }
import ./rules/course { Leg }

// A tab's canvas at its present size, with the shot and the leg that a test expects it to show.
pub data Canvas { tab: BrowserTab, size: Point, shot: Shot, leg: Leg }

// With motion reduced, the shot is of the whole ledge.
pub fn Canvas.new(tab: BrowserTab, leg: Leg = :meadow, shot: Shot? = none) -> Canvas {
  box = tab.bounding_box(css("canvas"))
  Canvas { tab, size: Point(box.width, box.height), shot: shot else camera.whole_ledge(leg), leg }
}

pub fn Canvas.colour_on_cloth(self, at: Point) -> TestColor {
  (scale, corner) = (@shot.scale(@size), @shot.corner(@size))
  @tab.color_at(css("canvas"), (at.x - corner.x) * scale, (at.y - corner.y) * scale)
}

pub fn Canvas.seen_on_cloth(self, at: Point) -> Shade { shade(@colour_on_cloth(at)) }

// The colour at a place on the leg, this high above the middle of the road.
pub fn Canvas.colour_at(self, place: Int, height: F64) -> TestColor {
  @colour_on_cloth(on_road(@leg, place).moved(0.0, -height))
}

pub fn Canvas.seen_at(self, place: Int, height: F64) -> Shade { shade(@colour_at(place, height)) }

pub type Shade = red | blue | gold | purple | dark | pale

pub fn shade(colour: TestColor) -> Shade {
  (r, g, b) = (colour.r, colour.g, colour.b)
  if r > 2 * g { return :red }
  if b > 2 * r { return :blue }
  if r > 190 and g > b + 70 { return :gold }
  if min(r, b) > g + 15 { return :purple }
  if max(r, max(g, b)) < 150 { :dark } else { :pale }
}

// How far a pixel leans toward a team's colour, which still shows through linen or tissue paper.
pub fn tint(colour: TestColor, team: Team) -> Int {
  if team == :red { colour.r - max(colour.g, colour.b) } else { colour.b - colour.r }
}
