// The picture of a match, with the movement that the rules know nothing about.
import browser
import ../rules/bus { Team }
import ../rules/contest { Contest, rest_ticks }
import ../rules/course { Leg }
import ../rules/cues { Cue }
import ./camera { Shot, View }
import ./flurry { Flurry }
import ./needle { Pen }
import ./pennants
import ./point { Point }
import ./race
import ./sampler
import ./veil
import ./workbox { Workbox }

const dive_seconds = 0.13

// `serial` is that of the match that it shows.
pub type Scene { serial: Int, shot: Shot, depths: List<F64> = race.surfaced, flurry: Flurry }

pub fn Scene.new(contest: Contest, shot: Shot) -> Scene {
  Scene { serial: contest.serial, shot, flurry: Flurry() }
}

pub fn Scene.move_camera(edit self, wanted: Shot, fraction: F64) {
  @shot = @shot.toward(wanted, fraction)
}

pub fn Scene.view(self, screen: Point, pixel_ratio: F64) -> View { @shot.view(screen, pixel_ratio) }

pub fn Scene.advance(edit self, contest: Contest, cues: [Cue], seconds: F64, view: View) {
  // Only the camera carries over to another match.
  if contest.serial != @serial { self = Scene(contest, @shot) }
  for cue in cues { @flurry.mark(cue, contest, view) }
  @flurry.advance(seconds)
  for team in Team.all {
    bus = contest.round().bus(team)

    // A bus that arrives on the back comes up to let its passengers off.
    sinking = if bus.side == :back and bus.is_racing() { seconds } else { -seconds }
    @depths[Int(team)] = (@depths[Int(team)] + sinking / dive_seconds).clamp(0.0, 1.0)
  }
}

pub fn Scene.draw(
  self,
  pen: Pen,
  workbox: Workbox,
  contest: Contest,
  screen: Point,
  pixel_ratio: F64,
) {
  // Every picture has the round that's being raced, and so shows its right of way.
  claim race.draw(leg: contest.leg(), round: contest.round()) called
  claim pennants.draw(leg: contest.leg(), round: contest.round()) called

  (scale, corner) = (@shot.scale(screen), @shot.corner(screen))
  pen.reset_transform()
  pen.clear_rect(0, 0, screen.x, screen.y)
  pen.scale(scale, scale)
  pen.translate(-corner.x, -corner.y)

  // Careful smoothing is slow, but without it the weave shimmers when it's seen from far off.
  pen.image_smoothing_quality = if scale < workbox.detail / 2.0 { :medium } else { :low }
  view = @view(screen, pixel_ratio)
  sampler.finished_rounds(pen, workbox, contest.rounds[..contest.index], view)
  veil.draw(pen, contest.leg(), @shot.veil)
  @draw_latest_round(pen, workbox, contest, view)
  if contest.phase == :over { sampler.dedication(pen, contest) }
  @flurry.draw(pen)

  // The pennants go last, so that nothing covers their words.
  pennants.draw(pen, contest.leg(), contest.round(), view)
}

// Its outcome is sewn into the sampler during the rest that follows the race.
fn Scene.draw_latest_round(self, pen: Pen, workbox: Workbox, contest: Contest, view: View) {
  if contest.round().is_over() {
    sewn = if contest.phase is :resting(left) { 1.0 - F64(left) / F64(rest_ticks) } else { 1.0 }
    sampler.outcome(pen, contest.leg(), contest.round(), sewn)
  }

  race.draw(pen, workbox, contest.leg(), contest.round(), @depths, view)
}
