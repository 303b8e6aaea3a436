// The things that fly about for a moment: fluff, ripples in the linen, and words.
import browser
import math { tau }
import random
import ../commentary { driver_name }
import ../rules/bus { Team }
import ../rules/contest { Contest }
import ../rules/cues { Cue }
import ../rules/ledge { middle }
import ./floss { Floss }
import ./layout { on_road }
import ./needle { Pen }
import ./point { Point }

type Look = fluff(size: F64, angle: F64) | ripple | words(text: Text, size: Int)

data Wisp { look: Look, colour: Floss, at: Point, velocity: Point, lifetime: F64, age: F64 = 0.0 }

pub type Flurry { wisps: List<Wisp> }

pub fn Flurry.new() -> Flurry { Flurry { wisps: [] } }

pub fn Flurry.mark(edit self, cue: Cue, contest: Contest) {
  overhead = on_road(contest.leg(), middle).moved(0.0, -84.0)
  match cue {
    :counted => {
      @say("{contest.count()}", overhead, floss.ink, size: 84, lifetime: 0.7)
      if contest.count() == 2 { @introduce_drivers(contest) }
    }
    :set_off => @say("Go!", overhead, floss.pine, size: 84, lifetime: 0.7)
    :plunged(team, _) => @ripple(above(contest, team, 10.0))
    :ducked_late(team) => @say("Phew!", above(contest, team, -62.0), floss.of_team(team))
    :tipped(team, fares) => @say("Phew! +{fares}", above(contest, team, -62.0), floss.of_team(team))
    :boarded(team, fares) =>
      @say("+{fares}", above(contest, team, 112.0), floss.of_team(team), size: 22, lifetime: 0.6)
    :snagged(team, lost) => {
      @shower(above(contest, team, 20.0), floss.of_team(team), 16, 240.0)
      @say(loss("Snagged!", lost), above(contest, team, -62.0), floss.of_team(team))
    }
    :squeezed(team) =>
      @say("Squeezed by!", above(contest, team, squeeze_height(team)), floss.of_team(team))
    :unpicked(team, lost) => @unravel(above(contest, team, 24.0), floss.of_team(team), lost)
    :rethreaded(team) => @say("Rethreaded!", above(contest, team, 68.0), floss.of_team(team))
    :arrived(team) => @shower(above(contest, team, 40.0), floss.gold, 18, 260.0)
    :hooted(_) | :finished => return
  }
}

// Both buses may squeeze by at once, with a "Phew!" or an "Unpicked!" below the road. So each has a
// line of its own, above the pennants.
table squeeze_height(team: Team) -> F64 {
  :red  => 140.0
  :blue => 168.0
}

fn Flurry.introduce_drivers(edit self, contest: Contest) {
  for team in Team.all {
    @say(
      driver_name(contest, team),
      above(contest, team, -72.0),
      floss.of_team(team),
      size: 34,
      lifetime: 1.8,
    )
  }
}

fn Flurry.ripple(edit self, at: Point) {
  @wisps.push(Wisp {
    look: :ripple,
    colour: floss.bark,
    at,
    velocity: Point(0.0, 0.0),
    lifetime: 0.4,
  })
}

fn Flurry.unravel(edit self, at: Point, colour: Floss, fares_lost: Int) {
  @shower(at, colour, 110, 620.0)
  @shower(at, floss.snow, 40, 480.0)
  @shower(at, floss.gold, 4 * fares_lost, 520.0)
  @say(loss("Unpicked!", fares_lost), at.moved(0.0, 116.0), colour, size: 46, lifetime: 2.0)
}

fn above(contest: Contest, team: Team, height: F64) -> Point {
  on_road(contest.leg(), contest.round().bus(team).place()).moved(0.0, -height)
}

fn loss(cry: Str, fares: Int) -> Text {
  if fares == 0 { cry } else { "{cry} −{fares}" }
}

fn Flurry.say(edit self, text: Str, at: Point, colour: Floss, size: Int = 28, lifetime: F64 = 1.1) {
  @wisps.push(Wisp { look: :words(text, size), colour, at, velocity: Point(0.0, -50.0), lifetime })
}

fn Flurry.shower(edit self, at: Point, colour: Floss, count: Int, speed: F64) {
  var rng = random.new(at.x.to_int_clamped() + @wisps.size)
  for _ in 0..count {
    angle = tau * rng.float()
    velocity = Point(0.0, -0.3 * speed).along(angle, speed * rng.float())
    look = Look.fluff(2.5 + 6.0 * rng.float(), angle)
    @wisps.push(Wisp { look, colour, at, velocity, lifetime: (0.5 + rng.float()) * speed / 330.0 })
  }
}

// The air soon stops everything, and then fluff drifts down.
pub fn Flurry.advance(edit self, seconds: F64) {
  for edit wisp in @wisps {
    drift = Point(0.0, if wisp.look is :fluff(_, _) { 55.0 } else { 0.0 })
    wisp.velocity = wisp.velocity.toward(drift, 1.0 - (-3.5 * seconds).exp())
    wisp.at = wisp.at.moved(wisp.velocity.x * seconds, wisp.velocity.y * seconds)
    wisp.age += seconds
  }

  @wisps.retain(wisp => wisp.age < wisp.lifetime)
}

pub fn Flurry.draw(self, pen: Pen) {
  pen.save()
  pen.text_align = :center
  pen.line_join = :round
  for wisp in @wisps {
    pen.global_alpha = min(2.5 * (1.0 - wisp.age / wisp.lifetime), 1.0)
    match wisp.look {
      :fluff(size, angle) => wisp.draw_fluff(pen, size, angle + 3.0 * wisp.age)
      :ripple => wisp.draw_ripple(pen)
      :words(text, size) => wisp.draw_words(pen, text, size)
    }
  }

  pen.restore()
}

fn Wisp.draw_fluff(self, pen: Pen, size: F64, angle: F64) {
  curl = @at.along(angle + 3.5, size * 1.5)
  pen.begin_path()
  pen.arc(@at.x, @at.y, size, angle + 1.0, angle + 3.5)
  pen.arc(curl.x, curl.y, size / 2.0, angle + 0.4, angle + 2.0, counterclockwise: true)
  pen.stroke_style = @colour.css()
  pen.line_width = 2
  pen.stroke()
}

fn Wisp.draw_ripple(self, pen: Pen) {
  radius = 26.0 + 110.0 * @age
  pen.begin_path()
  pen.ellipse(@at.x, @at.y, radius, radius * 0.55, 0, 0, tau)
  pen.stroke_style = @colour.css(0.25)
  pen.line_width = 4
  pen.stroke()
}

fn Wisp.draw_words(self, pen: Pen, text: Str, size: Int) {
  pen.font = "italic bold {size}px Georgia, serif"
  pen.stroke_style = floss.snow.css()
  pen.line_width = 6
  pen.stroke_text(text, @at.x, @at.y)
  pen.fill_style = @colour.css()
  pen.fill_text(text, @at.x, @at.y)
}
