// How far along the ledge a bus sets off when it's behind.
import ./ledge { Ledge, one_stitch }

const fares_a_stitch = 4
const most_stitches = 4

// A bus that's in the lead is behind by less than 0. Every obstacle has to stay dodgeable, so a
// head start stops short of the first rockfall's run-up.
pub fn distance(ledge: Ledge, fares_behind: Int) -> Int {
  claim 0 <= result <= most_stitches * one_stitch

  var stitches = (fares_behind / fares_a_stitch).clamp(0, most_stitches)
  while stitches > 0 and not ledge.leaves_run_up(stitches * one_stitch) { stitches -= 1 }
  stitches * one_stitch
}
