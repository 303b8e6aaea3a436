// The colours of thread in the workbox.
import ../rules/bus { Team }

pub data Floss { hue: Int, saturation: Int, lightness: Int }

pub fn Floss.new(hue: Int, saturation: Int, lightness: Int) -> Floss {
  Floss { hue, saturation, lightness }
}

pub fn Floss.lighter(self, amount: Int) -> Floss {
  Floss { ..self, lightness: (@lightness + amount).clamp(0, 100) }
}

pub fn Floss.darker(self, amount: Int) -> Floss { @lighter(-amount) }

pub fn Floss.css(self, opacity: F64 = 1.0) -> Text {
  "hsl({@hue} {@saturation}% {@lightness}% / {opacity})"
}

pub const linen = Floss(41, 48, 89)
pub const road = linen.lighter(5)
pub const snow = Floss(45, 40, 96)
pub const ink = Floss(255, 16, 20)
pub const bark = Floss(25, 34, 32)
pub const stone = Floss(230, 8, 42)
pub const pine = Floss(158, 36, 28)
pub const leaf = Floss(100, 32, 42)
pub const gold = Floss(43, 95, 50)
pub const plum = Floss(292, 42, 38)
pub const sky = Floss(200, 48, 76)
pub const rose = Floss(350, 52, 62)
pub const red = Floss(356, 76, 46)
pub const blue = Floss(214, 78, 42)

pub table of_team(team: Team) -> Floss {
  :red  => red
  :blue => blue
}
