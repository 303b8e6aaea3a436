// Offers the finished sampler as a picture to keep.
import browser
import ./art/camera { View }
import ./art/layout { cloth_height, cloth_width }
import ./art/patch { Patch }
import ./art/point { Point }
import ./art/sampler
import ./art/veil
import ./art/workbox { Workbox }
import ./game

// The picture is sewn afresh, so it's as sharp from a phone as from a large screen.
const detail = 1.5

pub view SaveButton() {
  var has_failed = false

  <button class="patch" on.click={@has_failed = not await download()}>
    "Save the sampler"
    if @has_failed {
      <small role="alert">"The browser couldn't make the picture."</small>
    }
  </button>
}

fn download() -> Bool {
  // The picture is of the match that was just played, and has no tissue paper over it.
  claim before sampler.draw(_, _, sewn, _) { sewn == game.contest }
  claim veil.draw never called

  name = "right-of-stitch-{game.contest.seed}.png"
  (corner, size) = (Point(0.0, 0.0), Point(cloth_width, cloth_height))
  whole_cloth = View { corner, far_corner: size, pixel: 1.0 / detail }
  picture = Patch(corner, size, detail, pen => {
    sampler.draw(pen, Workbox(detail), game.contest, whole_cloth)
  })

  png = (await picture.canvas.blob("image/png")) else return false
  Files.download(File([png], name, type: "image/png"))
  true
}
