// The things that fly about for a moment: fluff, ripples in the linen, and words.
import browser
import math { tau }
import random
import ../commentary { driver_name }
import ../rules/bus { Team }
import ../rules/contest { Contest }
import ../rules/cues { Cue }
import ../rules/ledge { middle }
import ./camera { View }
import ./clearing { Area }
import ./floss { Floss }
import ./layout { on_road }
import ./needle { Pen }
import ./pennants
import ./point { Point }

// Words start upward at this speed, and the air's drag soon stops them.
const rising_speed = 50.0
const drag = 3.5

type Look = fluff(size: F64, angle: F64) | ripple | words(text: Text, size: F64)

data Wisp { look: Look, colour: Floss, at: Point, velocity: Point, lifetime: F64, age: F64 = 0.0 }

pub type Flurry { wisps: List<Wisp> }

pub fn Flurry.new() -> Flurry { Flurry { wisps: [] } }

// Words about one bus, and how high above the road they go if there's room.
data Cry { team: Team, text: Text, height: F64, size: F64 = 28.0, lifetime: F64 = 1.1 }

// A height is that of the foot of the words as they appear. So those below the road have to allow
// for their own letters, and for rising, if they're to clear the threads or the bands' figures.
const below_the_road = -62.0
const below_the_bands = -80.0

// "Unpicked!" is so large that it has to start lower, to keep off the road and the bus's remains.
const well_below_the_road = -92.0

// This clears the luggage on a bus's roof.
const above_the_bus = 68.0

// Words that are this much higher than a passenger's fare stay clear of it as it rises.
const room_for_a_fare = 38.0

fn cry_for(cue: Cue, view: View) -> Cry? {
  above_the_pennants = pennants.headroom(view)
  match cue {
    :ducked_late(team) => Cry { team, text: "Phew!", height: below_the_bands }
    :tipped(team, fares) => Cry { team, text: "Phew! +{fares}", height: below_the_bands }
    :boarded(team, fares) => Cry {
      team,
      text: "+{fares}",
      height: above_the_pennants,
      size: 22.0,
      lifetime: 0.6,
    }
    :snagged(team, lost) => Cry { team, text: loss("Snagged!", lost), height: below_the_road }
    :squeezed(team) => Cry {
      team,
      text: "Squeezed by!",
      height: above_the_pennants + room_for_a_fare,
    }
    :unpicked(team, lost) => Cry {
      team,
      text: loss("Unpicked!", lost),
      height: well_below_the_road,
      size: 46.0,
      lifetime: 2.0,
    }
    // No pennant flies after an unpicking.
    :rethreaded(team) => Cry { team, text: "Rethreaded!", height: above_the_bus }
    :counted | :set_off | :plunged(_, _) | :hooted(_) | :arrived(_) | :finished => none
  }
}

pub fn Flurry.mark(edit self, cue: Cue, contest: Contest, view: View) {
  if cry_for(cue, view) is some(cry) { @call_out(cry, contest, view) }
  overhead = on_road(contest.leg(), middle).moved(0.0, -84.0)
  match cue {
    :counted => {
      @say("{contest.count()}", overhead, floss.ink, 84.0, 0.7)
      if contest.count() == 2 { @introduce_drivers(contest) }
    }
    :set_off => @say("Go!", overhead, floss.pine, 84.0, 0.7)
    :plunged(team, _) => @ripple(above(contest, team, 10.0))
    :snagged(team, _) => @shower(above(contest, team, 20.0), floss.of_team(team), 16, 240.0)
    :unpicked(team, lost) => @unravel(above(contest, team, 24.0), floss.of_team(team), lost)
    :arrived(team) => @shower(above(contest, team, 40.0), floss.gold, 18, 260.0)
    else => return
  }
}

// A cry is large enough to read, and keeps clear of other words by moving aside or away from the
// road.
fn Flurry.call_out(edit self, cry: Cry, contest: Contest, view: View) {
  (at, size) = (above(contest, cry.team, cry.height), view.legible(cry.size, least_pixels: 13.0))
  taken = @wisps.filter_map(wisp => {
    :words(text, their_size) = wisp.look else return none
    room_for(text, their_size, wisp.at, -wisp.velocity.y)
  })

  wanted = room_for(cry.text, size, at, rising_speed)
  move = clearing.shortest_move(wanted, if cry.height > 0.0 { :up } else { :down }, taken, view)
  @say(cry.text, at.moved(move.x, move.y), floss.of_team(cry.team), size, cry.lifetime)
}

// All that these words will cover until they stop rising, allowing for a wide typeface.
fn room_for(text: Str, size: F64, at: Point, speed: F64) -> Area {
  half_width = size * 0.33 * F64(text.char_count() + 1)
  Area {
    left: at.x - half_width,
    top: at.y - 0.8 * size - speed / drag,
    right: at.x + half_width,
    bottom: at.y + 0.2 * size,
  }
}

fn Flurry.introduce_drivers(edit self, contest: Contest) {
  for team in Team.all {
    @say(driver_name(contest, team), above(contest, team, -72.0), floss.of_team(team), 34.0, 1.8)
  }
}

fn Flurry.ripple(edit self, at: Point) {
  @wisps.push(Wisp {
    look: :ripple,
    colour: floss.bark,
    at,
    velocity: Point(0.0, 0.0),
    lifetime: 0.4,
  })
}

fn Flurry.unravel(edit self, at: Point, colour: Floss, fares_lost: Int) {
  @shower(at, colour, 110, 620.0)
  @shower(at, floss.snow, 40, 480.0)
  @shower(at, floss.gold, 4 * fares_lost, 520.0)
}

fn above(contest: Contest, team: Team, height: F64) -> Point {
  on_road(contest.leg(), contest.round().bus(team).place()).moved(0.0, -height)
}

fn loss(cry: Str, fares: Int) -> Text {
  if fares == 0 { cry } else { "{cry} −{fares}" }
}

fn Flurry.say(edit self, text: Str, at: Point, colour: Floss, size: F64, lifetime: F64) {
  @wisps.push(Wisp {
    look: :words(text, size),
    colour,
    at,
    velocity: Point(0.0, -rising_speed),
    lifetime,
  })
}

fn Flurry.shower(edit self, at: Point, colour: Floss, count: Int, speed: F64) {
  var rng = random.new(at.x.to_int_clamped() + @wisps.size)
  for _ in 0..count {
    angle = tau * rng.float()
    velocity = Point(0.0, -0.3 * speed).along(angle, speed * rng.float())
    look = Look.fluff(2.5 + 6.0 * rng.float(), angle)
    @wisps.push(Wisp { look, colour, at, velocity, lifetime: (0.5 + rng.float()) * speed / 330.0 })
  }
}

// The air soon stops everything, and then fluff drifts down.
pub fn Flurry.advance(edit self, seconds: F64) {
  for edit wisp in @wisps {
    drift = Point(0.0, if wisp.look is :fluff(_, _) { 55.0 } else { 0.0 })
    wisp.velocity = wisp.velocity.toward(drift, 1.0 - (-drag * seconds).exp())
    wisp.at = wisp.at.moved(wisp.velocity.x * seconds, wisp.velocity.y * seconds)
    wisp.age += seconds
  }

  @wisps.retain(wisp => wisp.age < wisp.lifetime)
}

pub fn Flurry.draw(self, pen: Pen) {
  pen.save()
  pen.text_align = :center
  pen.line_join = :round

  // The words go last, so that no fluff hides them.
  for wisp in @wisps.sorted_by(it => it.look is :words(_, _)) {
    pen.global_alpha = min(2.5 * (1.0 - wisp.age / wisp.lifetime), 1.0)
    match wisp.look {
      :fluff(size, angle) => wisp.draw_fluff(pen, size, angle + 3.0 * wisp.age)
      :ripple => wisp.draw_ripple(pen)
      :words(text, size) => wisp.draw_words(pen, text, size)
    }
  }

  pen.restore()
}

fn Wisp.draw_fluff(self, pen: Pen, size: F64, angle: F64) {
  curl = @at.along(angle + 3.5, size * 1.5)
  pen.begin_path()
  pen.arc(@at.x, @at.y, size, angle + 1.0, angle + 3.5)
  pen.arc(curl.x, curl.y, size / 2.0, angle + 0.4, angle + 2.0, counterclockwise: true)
  pen.stroke_style = @colour.css()
  pen.line_width = 2
  pen.stroke()
}

fn Wisp.draw_ripple(self, pen: Pen) {
  radius = 26.0 + 110.0 * @age
  pen.begin_path()
  pen.ellipse(@at.x, @at.y, radius, radius * 0.55, 0, 0, tau)
  pen.stroke_style = @colour.css(0.25)
  pen.line_width = 4
  pen.stroke()
}

fn Wisp.draw_words(self, pen: Pen, text: Str, size: F64) {
  pen.font = "italic bold {size}px Georgia, serif"
  pen.stroke_style = floss.snow.css()
  pen.line_width = 6
  pen.stroke_text(text, @at.x, @at.y)
  pen.fill_style = @colour.css()
  pen.fill_text(text, @at.x, @at.y)
}
