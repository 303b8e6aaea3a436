// One round: two buses on one ledge, and what happens when they meet.
import ./bus { Bus, Team, bus_length, ticks_a_second }
import ./head_start
import ./ledge { Ledge, Side, ledge_length }
import ./passenger { Passenger }
import ./tip { Band }

pub const notice_ticks = ticks_a_second * 6 / 10

// After an unpicking, the other bus still counts as close for a moment, and the rethreading waits.
const aftermath_ticks = ticks_a_second / 4
pub const rethreading_ticks = ticks_a_second

// When a button was pressed, the side that its bus left, and where the stitch that it ended began.
pub data Press { team: Team, tick: Int, left: Side, stitch_start: Int }

pub type Round {
  pub readonly ledge: Ledge,
  // The team for which this ledge is a climb.
  pub readonly uphill: Team,
  pub readonly waiting: List<Passenger>,
  pub readonly red: Bus,
  pub readonly blue: Bus,
  // A snag or a press can put a bus in danger at the last instant. Nobody is unpicked for
  // this many more ticks, so that its driver has time to see it.
  pub readonly notice: Size = 0,
  // Whether the buses spent the last tick waiting for the notice to run out.
  pub readonly is_nose_to_nose: Bool = false,
  // The ticks for which a bus has been unpicked, after the one in which that happened.
  pub readonly unpicked_for: Size = 0,
  // The ticks and the presses so far, by which the computer's drivers time themselves.
  pub readonly clock: Int = 0,
  pub readonly presses: List<Press> = [],
}
  claim @red.team == :red and @blue.team == :blue
  claim @red.fate is :intact or @blue.fate is :intact
  claim @notice <= notice_ticks
  claim @unpicked_for == 0 or @red.fate is not :intact or @blue.fate is not :intact
  claim is_clear_if_rethreaded(@red, @blue) and is_clear_if_rethreaded(@blue, @red)

spec fn is_clear_if_rethreaded(bus: Bus, rival: Bus) -> Bool {
  bus.fate is not :rethreaded(_)
    or rival.has_arrived()
    or bus.travelled + rival.travelled >= ledge_length + bus_length
}

// `red_lead` is red's score so far, less blue's.
pub fn Round.new(ledge: Ledge, uphill: Team, waiting: List<Passenger>, red_lead: Int = 0) -> Round {
  claim red_lead != 0 or (result.red.travelled == 0 and result.blue.travelled == 0)

  red = Bus(:red, head_start: head_start.distance(ledge, -red_lead))
  blue = Bus(:blue, head_start: head_start.distance(ledge, red_lead))
  Round { ledge, uphill, waiting, red, blue }
}

pub fn Round.bus(self, team: Team) -> read Bus {
  if team == :red { @red } else { @blue }
}

pub fn Round.press_count(self, team: Team) -> Int { @presses.count(press => press.team == team) }

pub fn Round.is_over(self) -> Bool {
  claim result == (@red.place() == ledge_length and @blue.place() == 0)

  @red.has_arrived() and @blue.has_arrived()
}

// The distance between the buses' centres, which is negative once they have crossed.
pub fn Round.gap(self) -> Int { @blue.place() - @red.place() }

// The distance between the buses' noses, which is negative once they touch.
pub fn Round.road(self) -> Int { @gap() - bus_length }

// Whether the buses have yet to get clear of each other.
pub fn Round.may_yet_meet(self) -> Bool {
  @red.is_racing() and @blue.is_racing() and @gap() > -bus_length
}

fn Round.has_unpicked_bus(self) -> Bool { @red.is_unpicked() or @blue.is_unpicked() }

// With less than a bus length of road between them, a driver may have no room to dodge an obstacle.
fn Round.are_close(self) -> Bool {
  if @has_unpicked_bus() { return @unpicked_for < aftermath_ticks }
  @red.is_racing() and @blue.is_racing() and @gap().abs() < 2 * bus_length
}

// The longer stitch has right of way. As on any mountain road, a tie goes to the bus that's
// climbing.
pub fn Round.right_of_way(self) -> Team {
  claim @bus(result).stitch >= @bus(result.rival()).stitch
  claim if @red.stitch == @blue.stitch { result == @uphill }

  if @bus(@uphill).stitch >= @bus(@uphill.rival()).stitch { @uphill } else { @uphill.rival() }
}

// Whether this team's bus is on course to be unpicked. The page shows this as a warning.
pub fn Round.must_give_way(self, team: Team) -> Bool {
  @may_yet_meet() and @red.side == @blue.side and @right_of_way() != team
}

// Whether this team's bus would be tipped for ducking late enough, at the end of a whole stitch.
pub fn Round.offers_tip(self, team: Team) -> Bool {
  @must_give_way(team) and @road() >= 0 and @bus(team).tip is none
}

fn Round.band_earned(self, team: Team) -> Band? {
  if not @offers_tip(team) or @bus(team).stitch < tip.least_stitch { return none }
  tip.band_at(@road())
}

pub fn Round.press(edit self, team: Team) {
  claim if not old @bus(team).is_racing() { identical(self, old self) }
  claim identical(@bus(team.rival()), (old self).bus(team.rival()))
  claim @bus(team).fares
    == (old self).bus(team).fares + ((old self).band_earned(team)?.fares else 0)
  claim @bus(team).fate == (old self).bus(team).fate

  // A press never shortens the notice, and lengthens it only if it hands over right of way or puts
  // the rival in danger.
  claim @notice >= old @notice
  claim if @notice > old @notice {
    @right_of_way() != old @right_of_way() or @must_give_way(team.rival())
  }

  // A press can give right of way away, and can never take it.
  claim if old @right_of_way() != team { @right_of_way() != team }

  bus = @bus(team)
  if not bus.is_racing() { return }
  @presses.push(Press {
    team,
    tick: @clock,
    left: bus.side,
    stitch_start: bus.travelled - bus.stitch,
  })

  if @band_earned(team) is some(band) {
    if team == :red { @red.take_tip(band.fares) } else { @blue.take_tip(band.fares) }
  }

  holder = @right_of_way()
  if team == :red { @red.plunge() } else { @blue.plunge() }

  // A climbing bus keeps right of way through a press if its rival has no stitch either. That
  // doesn't start a wait again, or pressing twice between ticks could hold the race up for ever.
  is_ambush = @must_give_way(team.rival()) and not @is_nose_to_nose
  if @right_of_way() != holder or is_ambush { @notice = notice_ticks }
}

// A meeting is settled before anything moves, so it goes by the right of way as it last stood.
// So is whether the buses are close, which is then the same for both.
pub fn Round.tick(edit self) {
  @clock += 1
  holder = @right_of_way()
  is_close = @are_close()
  if @has_unpicked_bus() { @unpicked_for += 1 }
  is_meeting = @gap() < bus_length and @must_give_way(holder.rival())
  @is_nose_to_nose = is_meeting and @notice > 0
  if @notice > 0 {
    @notice -= 1

    // The buses stand nose to nose until one gives way, or the notice runs out.
    if is_meeting { return }
  } else if is_meeting {
    if holder == :red { @blue.unpick() } else { @red.unpick() }
  }

  @red.drive(@ledge, is_close: is_close)
  @blue.drive(@ledge, is_close: is_close)
  pick_up(edit @red, edit @waiting)
  pick_up(edit @blue, edit @waiting)
  if @can_rethread(:red) { @red.rethread() }
  if @can_rethread(:blue) { @blue.rethread() }
  if @right_of_way() != holder { @notice = notice_ticks }
}

// A bus waits until its rival is out of the way, so that the two never meet again.
fn Round.can_rethread(self, team: Team) -> Bool {
  @bus(team).is_unpicked()
    and @unpicked_for >= rethreading_ticks
    and (@gap() <= -bus_length or @bus(team.rival()).has_arrived())
}

fn pick_up(edit bus: Bus, edit waiting: List<Passenger>) {
  index = waiting.find_where(passenger => passenger.can_board(bus)) else return
  bus.collect(waiting.remove(index).fare())
}
