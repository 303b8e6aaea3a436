// The README's figures. They aren't taken from the rules, which they're here to check.
import ../rules/bus { ticks_a_second }
import ../rules/ledge { one_stitch }

// How long a driver is warned before being unpicked.
pub const notice_ticks = ticks_a_second * 6 / 10

// Buses are close while their centres are nearer than this, and one stays close for a moment after
// its rival is unpicked.
pub const close_gap = one_stitch * 72 / 10
pub const aftermath_ticks = ticks_a_second / 4

// The least time for which a bus stays unpicked, and how long nothing can snag it afterward.
pub const rethreading_ticks = ticks_a_second
pub const grace_ticks = ticks_a_second * 6 / 10

pub table tip(road: Int) -> Int {
  0..=999     => 6
  1000..=1999 => 4
  2000..=2999 => 2
  else        => 0
}

pub spec fn head_start(fares_behind: Int) -> Int {
  if fares_behind < 4 { 0 } else if fares_behind >= 16 { 4000 } else { fares_behind / 4 * 1000 }
}
