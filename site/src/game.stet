// The match that's being played, and the ways in which the page can change it.
import router
import ./rules/bus { Team, ticks_a_second }
import ./rules/contest { Contest, Seats }
import ./rules/driver { Driver }

const tick_ms = 1000.0 / F64(ticks_a_second)

pub type Screen = menu | race | sampler

pub var contest = demonstration(0)
pub var is_paused = false

// Time that has passed, but doesn't yet add up to a tick.
var spare_ms = 0.0

// A person always drives red, except in the race that the computer shows above the menu.
pub live screen: Screen = if @contest.seats.red is not none {
  :menu
} else if @contest.phase == :over {
  :sampler
} else {
  :race
}

pub live is_solo = @contest.seats.blue is not none

fn demonstration(serial: Int) -> Contest {
  Contest(random_pattern(), Seats { red: :tack, blue: :mabel }, first_leg: :summit, serial: serial)
}

fn next_serial() -> Int { @contest.serial + 1 }

fn random_pattern() -> u32 { u32(Random.below(10_000)) }

// An address such as /?pattern=12 always gives the same mountain.
fn pattern_in_address() -> u32? { u32.of(try router.query("pattern")?.to_int()) }

// With no rival, a friend drives blue.
pub fn start(rival: Driver?) {
  pattern = pattern_in_address() else random_pattern()
  @contest = Contest(pattern, Seats { blue: rival }, serial: next_serial())
  @spare_ms = 0.0
  @is_paused = false
}

pub fn rematch() { start(@contest.seats.blue) }

pub fn leave() {
  @contest = demonstration(next_serial())
  @is_paused = false
}

pub fn pause() { @is_paused = @screen == :race }

pub fn resume() { @is_paused = false }

// Keys don't reach a window that has lost the focus, so the race waits.
task pause_when_away {
  loop {
    await Window.wait_for(["blur", "visibilitychange"])
    pause()
  }
}

pub fn advance(ms: F64) {
  @spare_ms += ms
  while @spare_ms >= tick_ms {
    @spare_ms -= tick_ms
    @contest.tick()
  }

  if @screen == :menu and @contest.phase == :over { @contest = demonstration(next_serial()) }
}

// Someone who's playing alone may use either team's controls.
pub fn press(team: Team) {
  if @is_paused { return }
  @contest.press(if @is_solo { :red } else { team })
}
