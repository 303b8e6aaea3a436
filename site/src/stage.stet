// The canvas, and the loop that runs the game and draws it.
import browser
import ./art/camera { Shot }
import ./art/layout { cloth_width }
import ./art/needle { Pen }
import ./art/point { Point }
import ./art/scene { Scene }
import ./art/workbox { Workbox }
import ./controls
import ./game
import ./rules/contest { Contest }
import ./rules/cues
import ./sound

// After a longer hitch than this, the game slows down and doesn't jump ahead.
const longest_frame_ms = 100.0

// Everything that the picture on the canvas depends on.
data Frame { scene: Scene, contest: Contest, size: Point }

pub view Stage() {
  <canvas
    role="img"
    aria-label="Two buses on an embroidered mountain road"
    on.mount={
      controls.make_pad(element, :cloth)
      await run(element)
    }
  ></canvas>
}

fn run(canvas: HTMLCanvasElement) {
  pen = canvas.get_context("2d") else return
  var workbox = Workbox(detail_needed())
  var shown = Frame {
    scene: Scene(game.contest, wanted_shot()),
    contest: game.contest,
    size: Point(0.0, 0.0),
  }

  var last_time = await Window.next_frame()
  mark(pen)
  loop {
    now = await Window.next_frame()
    ms = if game.is_paused { 0.0 } else { min(now - last_time, longest_frame_ms) }
    last_time = now

    // When the browser's graphics are reset, the race waits. Every canvas is then blank, the
    // workbox's patches included. (Not every browser can be asked.)
    if (pen.is_context_lost() catch _ { false }) { continue }
    was_wiped = not is_marked(pen)

    game.advance(ms)
    size = fit_pixels(canvas)
    frame = Frame { scene: next_scene(shown, ms, size), contest: game.contest, size }

    // A paused race or a finished sampler isn't drawn over and over.
    if frame == shown and not was_wiped { continue }
    if was_wiped or workbox.detail != detail_needed() { workbox = Workbox(detail_needed()) }
    frame.scene.draw(pen, workbox, frame.contest, frame.size, pixel_ratio())
    mark(pen)
    shown = frame
  }
}

// Wiping a canvas also resets its pen, so a setting that isn't the default shows that it's intact.
fn mark(pen: Pen) { pen.line_cap = :round }

fn is_marked(pen: Pen) -> Bool { pen.line_cap == :round }

// Catches up with all that has happened since a frame was shown, and plays its sounds.
fn next_scene(shown: Frame, ms: F64, size: Point) -> Scene {
  happenings = cues.between(shown.contest, game.contest)
  if game.screen != :menu {
    for cue in happenings { sound.play(cue) }
  }

  var scene = copy shown.scene
  scene.advance(game.contest, happenings, ms / 1000.0, scene.view(size, pixel_ratio()))
  scene.move_camera(wanted_shot(), if prefers_stillness() { 1.0 } else { ms / camera.lag_ms })
  scene
}

fn wanted_shot() -> Shot {
  if game.screen == :menu { return camera.title }
  match game.contest.phase {
    :over => camera.whole_sampler
    :racing if not prefers_stillness() =>
      camera.both_buses(game.contest, window_width().clamp(600.0, 1050.0))
    else => camera.whole_ledge(game.contest.leg())
  }
}

fn prefers_stillness() -> Bool { Window.matches_media("(prefers-reduced-motion: reduce)") }

fn window_width() -> F64 { F64(Window.size().0) }

fn pixel_ratio() -> F64 { min(window.device_pixel_ratio, 2.0) }

// This goes in steps, so that the cloth is seldom sewn again while a window is being resized.
fn detail_needed() -> F64 {
  ((window_width() * pixel_ratio() / cloth_width * 2.5).ceil() / 2.0).clamp(1.0, 2.0)
}

// Gives the canvas a pixel for each of the screen's, and returns its size.
fn fit_pixels(canvas: HTMLCanvasElement) -> Point {
  width = (F64(canvas.client_width) * pixel_ratio()).round().to_int_clamped(1)
  height = (F64(canvas.client_height) * pixel_ratio()).round().to_int_clamped(1)
  if (canvas.width, canvas.height) != (width, height) {
    canvas.width = width
    canvas.height = height
  }

  Point(F64(width), F64(height))
}
