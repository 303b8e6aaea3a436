// One bus: how it drives, dives, snags, squeezes by and is rethreaded. Time passes in ticks.
import ./ledge { Ledge, Obstacle, Side, ledge_length, one_stitch, run_up }
import ./tip { Tip }

pub const ticks_a_second = 200
pub const bus_length = 3600

// Speeds are distances for each tick.
pub const least_speed = 24
pub const top_speed = 38

pub const stall_ticks = 120
pub const fares_spilled = 3
const grace_ticks = ticks_a_second * 6 / 10

// Even at top speed, a driver has over a third of a second in which to dodge an obstacle.
claim top_speed * ticks_a_second < 3 * run_up

// Red sets off from the left end of every ledge, and blue from the right.
pub type Team = red | blue

pub table Team.rival(self) -> Team {
  :red  => :blue
  :blue => :red
}

// The place that this team's bus has reached when it has come so far.
pub fn Team.place_after(self, travelled: Int) -> Int {
  if self == :red { travelled } else { ledge_length - travelled }
}

// A bus is unpicked once in a round at most. It stays where it is until it's rethreaded, and `from`
// is how far it had travelled by then.
pub type Fate = intact | unpicked | rethreaded(from: Int)

pub type Bus {
  pub readonly team: Team,
  // How far along the ledge it set off. That counts as travelled, but isn't sewn.
  pub readonly head_start: Int = 0,
  pub readonly travelled: Int = 0,
  pub readonly side: Side = :front,
  // The length of the unbroken stitch, which is how far it has come since it set off, or last
  // dived, snagged or was rethreaded.
  pub readonly stitch: Int = 0,
  pub readonly fares: Int = 0,
  // The ticks for which a snag will still hold it.
  pub readonly stall: Int = 0,
  pub readonly fate: Fate = :intact,
  // A bus that has just been rethreaded squeezes by everything for this many more ticks.
  pub readonly grace: Size = 0,
  // How far it had travelled each time that it went through the cloth.
  pub readonly holes: List<Int> = [],
  // What it has snagged on, and how far it had travelled each time.
  pub readonly snags: List<Obstacle> = [],
  pub readonly breaks: List<Int> = [],
  // What it has squeezed by.
  pub readonly squeezes: List<Obstacle> = [],
  // The tip that it has earned in this round, whether or not that's still aboard.
  pub readonly tip: Tip? = none,
}
  claim 0 <= @stitch <= @travelled <= ledge_length
  claim 0 <= @head_start <= @travelled - @stitch
  claim @fares >= 0 and 0 <= @stall <= stall_ticks
  claim if @fate is :unpicked { @fares == 0 and @travelled < ledge_length }
  // The thread is drawn from the head start, the holes, the breaks and the tuft, and a driver
  // judges the rival by it.
  claim @travelled - @stitch == max(
    max(@holes.last() else 0, @breaks.last() else 0),
    max(@head_start, if @fate is :rethreaded(from) { from } else { 0 }),
  )
  claim (@side == :front) == (@holes.size % 2 == 0)

pub fn Bus.new(team: Team, head_start: Int = 0) -> Bus {
  proved require 0 <= head_start <= ledge_length

  Bus { team, head_start, travelled: head_start }
}

pub fn Bus.place(self) -> Int { @team.place_after(@travelled) }

pub fn Bus.has_arrived(self) -> Bool { @travelled == ledge_length }

pub fn Bus.is_unpicked(self) -> Bool { @fate is :unpicked }

// How far it had travelled when it was unpicked, even if it has been rethreaded since.
pub fn Bus.unpicked_at(self) -> Int? {
  match @fate {
    :intact => none
    :unpicked => @travelled
    :rethreaded(from) => from
  }
}

pub fn Bus.is_racing(self) -> Bool { not @is_unpicked() and not @has_arrived() }

pub fn Bus.tipped(self) -> Size { @tip?.fares else 0 }

// A bus gathers speed for as long as it holds its line.
pub fn Bus.speed(self) -> Int { min(least_speed + @stitch / one_stitch, top_speed) }

pub fn Bus.plunge(edit self) {
  claim if old @is_racing() {
    @side != old @side and @stitch == 0
  } else {
    identical(self, old self)
  }

  if not @is_racing() { return }
  @side = @side.other()
  @stitch = 0
  @holes.push(@travelled)
}

// Drives on for one tick. An obstacle holds a bus up just once, and then it scrapes past. A bus
// that meets one while it's close to its rival, or has just been rethreaded, squeezes by, and is
// never held up by that one.
pub fn Bus.drive(edit self, ledge: Ledge, is_close: Bool = false) {
  claim 0 <= @travelled - old @travelled <= top_speed
  claim @team == old @team and @side == old @side and @fate == old @fate

  // A bus that's close, or whose way is clear, loses nothing. Its stitch grows as much as it moves.
  claim if is_close or ledge.is_clear(old @place(), @side) {
    @fares == old @fares
      and @stitch - old @stitch == @travelled - old @travelled
      and @stall <= old @stall
  }

  // A snag spills three fares, or all that there are.
  claim @fares == if @stall > old @stall { max(old @fares - 3, 0) } else { old @fares }

  if not @is_racing() { return }
  may_squeeze = is_close or @grace > 0
  if @grace > 0 { @grace -= 1 }
  if @stall > 0 {
    @stall -= 1
    return
  }

  if @obstacle_hit(ledge) is some(obstacle) {
    if not may_squeeze {
      @snag_on(obstacle)
      return
    }

    @squeezes.push(obstacle)
  }

  step = min(@speed(), ledge_length - @travelled)
  @travelled += step
  @stitch += step
}

fn Bus.obstacle_hit(self, ledge: Ledge) -> Obstacle? {
  ledge.obstacles.first_where(it => it.is_in_the_way(@place(), @side) and not @has_met(it))
}

fn Bus.has_met(self, obstacle: Obstacle) -> Bool { @snags.has(obstacle) or @squeezes.has(obstacle) }

fn Bus.snag_on(edit self, obstacle: Obstacle) {
  @snags.push(obstacle)
  @breaks.push(@travelled)
  @stall = stall_ticks
  @stitch = 0
  @fares = max(@fares - fares_spilled, 0)
}

pub fn Bus.collect(edit self, fares: Int) {
  require fares >= 0 and not @is_unpicked()

  @fares += fares
}

pub fn Bus.take_tip(edit self, fares: Size) {
  @collect(fares)
  @tip = Tip { fares, travelled: @travelled }
}

pub fn Bus.unpick(edit self) {
  proved require @is_racing() and @fate is :intact

  @fate = :unpicked
  @fares = 0
}

pub fn Bus.rethread(edit self) {
  proved require @is_unpicked()

  if @side == :back { @holes.push(@travelled) }
  @fate = :rethreaded(@travelled)
  @side = :front
  @stitch = 0
  @stall = 0
  @grace = grace_ticks
}
