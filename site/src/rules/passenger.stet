import ./bus { Bus, Team }

// A passenger can jump aboard from this far away.
const door_reach = 1000

// A passenger who waits for no team in particular takes the first bus, and pays double.
pub data Passenger { at: Int, waits_for: Team? = none }

pub fn Passenger.fare(self) -> Int {
  if @waits_for is none { 2 } else { 1 }
}

pub fn Passenger.can_board(self, bus: Bus) -> Bool {
  place = bus.place()
  place - door_reach <= @at <= place + door_reach
    and bus.side == :front
    and @waits_for != bus.team.rival()
    and bus.is_racing()
}
