// Plays a match on the page and by the rules alone, a frame at a time, so that a test knows where
// on the canvas to look at any moment. The camera moves, as it does for most people.
import test_tabs { BrowserTab, TestColor, open_blank_tab, wait }
import ./art/camera { Shot }
import ./canvas { Canvas, Shade, shade }
import ./rules/bus { Team }
import ./rules/contest { Contest, Seats }
import ./rules/round { Round }

pub table Device | width: Int | height: Int | pixel_ratio: F64 | narrowest_shot: F64 {
  laptop         | 960        | 480         | 1.0              | 960.0
  phone          | 390        | 700         | 2.0              | 600.0
}

pub data Follower { tab: BrowserTab, device: Device, contest: Contest, shot: Shot, canvas: Canvas }

// Starts a match between friends, in pattern 12.
pub fn Follower.new(device: Device = :laptop) -> Follower {
  tab = open_blank_tab()
  tab.resize(device.width, device.height, pixel_ratio: device.pixel_ratio)
  tab.visit("/?pattern=12")
  tab.set_frame_rate(10)
  tab.click("Race a friend")
  Follower {
    tab,
    device,
    contest: Contest(12, Seats {}),
    shot: camera.title,
    canvas: Canvas(tab, shot: camera.title),
  }
}

pub fn Follower.round(self) -> read Round { @contest.round() }

pub fn Follower.press(edit self, team: Team) {
  @tab.press(if team == :red { "a" } else { "l" })
  @contest.press(team)
}

pub fn Follower.next_frame(edit self) {
  @work_out_frame()
  @let_page_run(1)
}

pub fn Follower.run_until(edit self, is_there: fn(Contest) -> Bool) {
  var frames = 0
  while not is_there(@contest) {
    @work_out_frame()
    frames += 1
  }

  @let_page_run(frames)
}

fn Follower.work_out_frame(edit self) {
  for _ in 0..20 { @contest.tick() }
  wanted = match @contest.phase {
    :racing => camera.both_buses(@contest, @device.narrowest_shot)
    :over => camera.whole_sampler
    else => camera.whole_ledge(@contest.leg())
  }

  @shot = @shot.toward(wanted, 100.0 / camera.lag_ms)
}

fn Follower.let_page_run(edit self, frames: Int) {
  wait(100ms * frames)
  @canvas = Canvas(@tab, leg: @contest.leg(), shot: @shot)
}

// The colour this far along the ledge behind a bus, and this high above the middle of the road.
pub fn Follower.colour_behind(self, team: Team, distance: Int, height: F64) -> TestColor {
  @canvas.colour_at(team.place_after(@round().bus(team).travelled - distance), height)
}

pub fn Follower.seen_behind(self, team: Team, distance: Int, height: F64) -> Shade {
  shade(@colour_behind(team, distance, height))
}
