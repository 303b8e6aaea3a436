// One round: two buses on one ledge, and what happens when they meet.
import ./bus { Bus, Team, bus_length, ticks_a_second }
import ./head_start
import ./ledge { Ledge, Side, ledge_length }
import ./passenger { Passenger }
import ./tip { Band }

pub const notice_ticks = ticks_a_second * 6 / 10

// After an unpicking, the other bus still counts as close for a moment, and the rethreading waits.
const aftermath_ticks = ticks_a_second / 4
pub const rethreading_ticks = ticks_a_second

// When a button was pressed, the side that its bus left, and where the stitch that it ended began.
pub data Press { team: Team, tick: Int, left: Side, stitch_start: Int }

pub type Round {
  pub readonly ledge: Ledge,
  // The team for which this ledge is a climb.
  pub readonly uphill: Team,
  pub readonly waiting: List<Passenger>,
  pub readonly red: Bus,
  pub readonly blue: Bus,
  // A snag or a press can put a bus in danger at the last instant. Nobody is unpicked for
  // this many more ticks, so that its driver has time to see it.
  pub readonly notice: Size = 0,
  // Whether the buses spent the last tick waiting for the notice to run out.
  pub readonly is_nose_to_nose: Bool = false,
  // The ticks for which a bus has been unpicked, after the one in which that happened.
  pub readonly unpicked_for: Int = 0,
  // The ticks and the presses so far, by which the computer's drivers time themselves.
  pub readonly clock: Int = 0,
  pub readonly presses: List<Press> = [],
}
  claim @red.team == :red and @blue.team == :blue
  claim @red.fate is :intact or @blue.fate is :intact
  claim @notice <= notice_ticks
  claim @unpicked_for >= 0
  claim if @red.fate is :intact and @blue.fate is :intact { @unpicked_for == 0 }
  claim is_clear_if_rethreaded(@red, @blue) and is_clear_if_rethreaded(@blue, @red)

spec fn is_clear_if_rethreaded(bus: Bus, rival: Bus) -> Bool {
  bus.fate is not :rethreaded(_)
    or rival.has_arrived()
    or bus.travelled + rival.travelled >= ledge_length + bus_length
}

// `red_lead` is red's score so far, less blue's.
pub fn Round.new(ledge: Ledge, uphill: Team, waiting: List<Passenger>, red_lead: Int = 0) -> Round {
  claim red_lead != 0 or (result.red.travelled == 0 and result.blue.travelled == 0)

  red = Bus(:red, head_start: head_start.distance(ledge, -red_lead))
  blue = Bus(:blue, head_start: head_start.distance(ledge, red_lead))
  Round { ledge, uphill, waiting, red, blue }
}

pub fn Round.bus(self, team: Team) -> read Bus { @bus_to_change(team) }

// This isn't pub, since other modules may only read a bus.
fn Round.bus_to_change(self, team: Team) -> edit Bus {
  if team == :red { @red } else { @blue }
}

pub fn Round.press_count(self, team: Team) -> Int { @presses.count(press => press.team == team) }

pub fn Round.is_over(self) -> Bool {
  claim result == (@red.place() == ledge_length and @blue.place() == 0)

  @red.has_arrived() and @blue.has_arrived()
}

// The distance between the buses' centres, which is negative once they have crossed.
pub fn Round.gap(self) -> Int { @blue.place() - @red.place() }

// The distance between the buses' noses, which is negative once they touch.
pub fn Round.road(self) -> Int { @gap() - bus_length }

// Whether the buses have yet to get clear of each other.
pub fn Round.may_yet_meet(self) -> Bool {
  @red.is_racing() and @blue.is_racing() and @gap() > -bus_length
}

fn Round.unpicked_team(self) -> Team? {
  if @red.is_unpicked() { :red } else if @blue.is_unpicked() { :blue } else { none }
}

// With less than a bus length of road between them, a driver may have no room to dodge an obstacle.
fn Round.are_close(self) -> Bool {
  if @unpicked_team() is not none { return @unpicked_for < aftermath_ticks }
  @red.is_racing() and @blue.is_racing() and @gap().abs() < 2 * bus_length
}

// The longer stitch has right of way. As on any mountain road, a tie goes to the bus that's
// climbing.
pub fn Round.right_of_way(self) -> Team {
  claim @bus(result).stitch >= @bus(result.rival()).stitch
  claim if @red.stitch == @blue.stitch { result == @uphill }

  if @bus(@uphill).stitch >= @bus(@uphill.rival()).stitch { @uphill } else { @uphill.rival() }
}

// Whether this team's bus is on course to be unpicked. The page shows this as a warning.
pub fn Round.must_give_way(self, team: Team) -> Bool {
  @may_yet_meet() and @red.side == @blue.side and @right_of_way() != team
}

// Whether this team's bus would be tipped for ducking late enough, at the end of a whole stitch.
pub fn Round.offers_tip(self, team: Team) -> Bool {
  @must_give_way(team) and @road() >= 0 and @bus(team).tip is none
}

fn Round.band_earned(self, team: Team) -> Band? {
  if not @offers_tip(team) or @bus(team).stitch < tip.least_stitch { return none }
  tip.band_at(@road())
}

pub fn Round.press(edit self, team: Team) {
  claim if not old @bus(team).is_racing() { identical(self, old self) }
  claim identical(@bus(team.rival()), (old self).bus(team.rival()))
  claim @bus(team).fares
    == (old self).bus(team).fares + ((old self).band_earned(team)?.fares else 0)
  claim @bus(team).fate == (old self).bus(team).fate

  // A press never shortens the notice, and lengthens it only if it hands over right of way or puts
  // the rival in danger.
  claim @notice >= old @notice
  claim if @notice > old @notice {
    @right_of_way() != old @right_of_way() or @must_give_way(team.rival())
  }

  // A press can give right of way away, and can never take it.
  claim if old @right_of_way() != team { @right_of_way() != team }

  bus = @bus(team)
  if not bus.is_racing() { return }
  @presses.push(Press {
    team,
    tick: @clock,
    left: bus.side,
    stitch_start: bus.travelled - bus.stitch,
  })

  holder = @right_of_way()
  if @band_earned(team) is some(band) { @bus_to_change(team).take_tip(band.fares) }
  @bus_to_change(team).plunge()
  @give_notice_if_due(holder, presser: team)
}

// Whether the buses meet, and whether they're close, are both settled before anything moves. So a
// meeting goes by the right of way as it last stood, and the closeness is the same for both buses.
pub fn Round.tick(edit self) {
  (holder, is_close) = (@right_of_way(), @are_close())
  is_meeting = @road() < 0 and @must_give_way(holder.rival())
  @is_nose_to_nose = is_meeting and @notice > 0
  @count_tick()
  if not @is_nose_to_nose {
    if is_meeting { @bus_to_change(holder.rival()).unpick() }
    drive_and_pick_up(edit @red, @ledge, is_close, edit @waiting)
    drive_and_pick_up(edit @blue, @ledge, is_close, edit @waiting)
    @rethread_if_due()
    @give_notice_if_due(holder)
  }
}

fn Round.count_tick(edit self) {
  @clock += 1
  if @notice > 0 { @notice -= 1 }
  if @unpicked_team() is not none { @unpicked_for += 1 }
}

// Buses that meet while the notice is running wait nose to nose, until one ducks or it runs out.
// This is the only place where it starts, or starts again, and it does so in two cases:
// - Right of way has changed hands, by a press or in a tick, whether or not the buses are waiting.
// - A press is an ambush: it leaves the rival having to give way, though right of way stays where
//   it was. That's a climbing bus coming through the cloth beside a rival who has no stitch either.
//   It doesn't count during a wait, or double presses could hold the race up for ever.
fn Round.give_notice_if_due(edit self, last_holder: Team, presser: Team? = none) {
  has_changed_hands = @right_of_way() != last_holder
  is_ambush = presser is some(team) and @must_give_way(team.rival())
  if has_changed_hands or (is_ambush and not @is_nose_to_nose) { @notice = notice_ticks }
}

fn drive_and_pick_up(edit bus: Bus, ledge: Ledge, is_close: Bool, edit waiting: List<Passenger>) {
  bus.drive(ledge, is_close: is_close)
  index = waiting.find_where(passenger => passenger.can_board(bus)) else return
  bus.collect(waiting.remove(index).fare())
}

// A bus waits until its rival is out of the way, so that the two never meet again.
fn Round.rethread_if_due(edit self) {
  team = @unpicked_team() else return
  is_clear = @gap() <= -bus_length or @bus(team.rival()).has_arrived()
  if is_clear and @unpicked_for >= rethreading_ticks { @bus_to_change(team).rethread() }
}
