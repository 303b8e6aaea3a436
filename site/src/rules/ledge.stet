// A ledge, and what lies in the way along it. Distances are whole numbers, a thousand to a stitch,
// and a place on the ledge is its distance from the left end.

pub const one_stitch = 1000
pub const ledge_length = 56 * one_stitch
pub const middle = ledge_length / 2

// A bus touches an obstacle when their centres are nearer than this.
pub const reach = 2200

// Before and after each obstacle, this much of the ledge is clear on both sides of the cloth.
pub const run_up = 2800

const spacing = 2 * reach + run_up
const end_margin = reach + run_up

pub type Side = front | back

pub table Side.other(self) -> Side {
  :front => :back
  :back  => :front
}

pub table Hazard | blocks: Side {
  rockfall       | :front
  knot           | :back
}

pub data Obstacle { at: Int, hazard: Hazard }

pub fn Obstacle.is_in_the_way(self, place: Int, side: Side) -> Bool {
  @hazard.blocks == side and @at - reach < place < @at + reach
}

pub type Ledge { pub readonly obstacles: List<Obstacle> }
  claim every obstacle in @obstacles { end_margin <= obstacle.at <= ledge_length - end_margin }
  claim every a in @obstacles {
    every b in @obstacles { a == b or a.at + spacing <= b.at or b.at + spacing <= a.at }
  }
  // The ledge is the same from either end, so neither driver has the easier run.
  claim every a in @obstacles {
    any b in @obstacles { b.at == ledge_length - a.at and b.hazard == a.hazard }
  }

pub fn Ledge.new() -> Ledge { Ledge { obstacles: [] } }

// Adds an obstacle to the left half and its twin to the right, unless that would crowd the ledge.
pub fn Ledge.add_pair(edit self, at: Int, hazard: Hazard) -> Bool {
  claim result or identical(self, old self)

  if at < end_margin or at > middle - spacing / 2 { return false }
  if @obstacles.any(other => other.at - spacing < at < other.at + spacing) { return false }
  @obstacles.push(Obstacle { at, hazard })
  @obstacles.push(Obstacle { at: ledge_length - at, hazard })
  true
}

pub fn Ledge.is_clear(self, place: Int, side: Side) -> Bool {
  not @obstacles.any(obstacle => obstacle.is_in_the_way(place, side))
}

// Whether a bus that sets off on the front, this far from either end, has a whole run-up before
// everything that it has to dive for.
pub fn Ledge.leaves_run_up(self, start: Int) -> Bool {
  @obstacles.all(obstacle => obstacle.hazard.blocks != :front or start <= obstacle.at - end_margin)
}
