import ./ledge { Hazard }

fn ledge_with(hazard: Hazard) -> Ledge {
  var ledge = Ledge()
  _ = ledge.add_pair(10_000, hazard)
  ledge
}

fn drive_to(edit bus: Bus, ledge: Ledge, distance: Int) {
  while bus.travelled < distance and bus.stall == 0 { bus.drive(ledge) }
}

test "the buses set off from opposite ends, toward each other" {
  var red = Bus(:red), blue = Bus(:blue)
  red.drive(Ledge())
  blue.drive(Ledge())
  expect (red.place(), blue.place()) == (24, 55_976)
}

test "a long stitch gathers speed, and a plunge loses it" {
  var bus = Bus(:red)
  drive_to(edit bus, Ledge(), 5000)
  expect bus.speed() == 29
  drive_to(edit bus, Ledge(), 30_000)
  expect bus.speed() == 38
  bus.plunge()
  expect (bus.side, bus.stitch, bus.speed()) == (:back, 0, 24)
  expect bus.holes == [bus.travelled]
}

test "a snag stalls a bus, breaks its stitch and spills three fares, just once" {
  hazard = each(Hazard.rockfall, Hazard.knot)
  ledge = ledge_with(hazard)
  var bus = Bus(each(Team.red, Team.blue))
  bus.collect(5)
  if hazard == :knot { bus.plunge() }
  drive_to(edit bus, ledge, 20_000)
  snagged_at = bus.travelled
  expect 7800 < snagged_at < 7850 and bus.stitch == 0 and bus.fares == 2

  for _ in 0..120 { bus.drive(ledge) }
  expect bus.travelled == snagged_at
  drive_to(edit bus, ledge, 20_000)
  expect bus.travelled >= 20_000 and bus.fares == 2
}

test "a bus passes under a rockfall, unless it pops up too soon" {
  ledge = ledge_with(:rockfall)
  (pops_up_at, snags) = each((11_000, 1), (12_200, 0))
  var bus = Bus(each(Team.red, Team.blue))
  bus.plunge()
  drive_to(edit bus, ledge, pops_up_at)
  bus.plunge()
  drive_to(edit bus, ledge, 20_000)
  expect bus.snags.size == snags and bus.fares == 0
}

test "a bus stops at the far end" {
  var bus = Bus(:blue)
  for _ in 0..3000 { bus.drive(Ledge()) }
  expect bus.has_arrived() and not bus.is_racing() and bus.place() == 0
}
