fn Ring.ask(edit self, end: End, to: Address, closes_switch: Bool = false) -> Pulses {
  request = Request { to, closes_switch, call_level: 65, hush: none }
  with Line = edit self { Line.exchange(end, request.frame()).pulses() }
}

// Returns whose call end A hears.
fn Ring.listen(
  edit self,
  hush: Address? = none,
  era: Era = 0,
  first_caller: Address = 255,
) -> Address? {
  request = Request { to: 1, closes_switch: false, call_level: 65, hush, era, first_caller }
  with Line = edit self {
    request.caller_in(Line.exchange(:a, request.frame()).pulses())
  }
}

// Feeds an end, and closes the given switches in order.
fn Ring.power(edit self, end: End, switches: [Address]) {
  with Line = edit self { Line.feed(end) }
  for address in switches { _ = @ask(end, address, true) }
}

fn Ring.powered(self) -> List<Int> {
  List.filled_by(@size(), i => i + 1).filter(address => @has_power(address))
}

test "power gets one detector further for each switch that closes" {
  var ring = Ring(5)
  expect ring.powered() == []
  ring.power(:a, [])
  expect ring.powered() == [1] and ring.ask(:a, 2) == 0
  ring.power(:a, [1])
  expect wire.reading_in(ring.ask(:a, 2), 2) == 25
  ring.power(:b, [])
  expect ring.powered() == [1, 2, 5] and ring.ask(:b, 2) == 0
}

test "closing onto a short trips that end, and its switches fall open" {
  var ring = Ring(5)
  ring.set_cable(2, :shorted)
  ring.power(:b, [5, 4])
  ring.power(:a, [1, 2])
  expect ring.trips == 1 and ring.powered() == [3, 4, 5]
  ring.power(:a, [])
  expect ring.powered() == [1, 3, 4, 5]
}

test "a short anywhere in a closed ring trips both ends" {
  var ring = Ring(3)
  ring.power(:a, [1, 2, 3])
  ring.power(:b, [])
  ring.set_cable(each(0..4), :shorted)
  expect ring.trips == 2 and ring.powered() == []
}

test "a break in a closed ring leaves each side to its own end" {
  var ring = Ring(3)
  ring.power(:a, [1, 2, 3])
  ring.power(:b, [])
  ring.set_cable(1, :broken)
  expect ring.trips == 0 and ring.powered() == [1, 2, 3]
  expect ring.ask(:a, 2) == 0 and wire.reading_in(ring.ask(:b, 2), 2) == 25
}

test "a dead detector cuts the line, and a mute one doesn't" {
  var ring = Ring(3)
  ring.set_health(2, :mute)
  ring.power(:a, [1, 2])
  expect ring.ask(:a, 2) == 0 and ring.has_power(3)
  ring.set_health(2, :dead)
  expect not ring.has_power(3)
}

test "a switch that's stuck falls open and stays open, while its detector answers and calls" {
  var ring = Ring(3)
  ring.power(:a, [1, 2])
  ring.set_health(2, :stuck_open)
  expect ring.powered() == [1, 2]
  ring.set_smoke(2, 40)
  expect wire.reading_in(ring.ask(:a, 2, closes_switch: true), 2) == 65
  expect ring.powered() == [1, 2] and ring.listen() == 2 and ring.is_calling(2)
  ring.set_health(2, :working)
  ring.power(:a, [2])
  expect ring.powered() == [1, 2, 3]
}

test "the highest caller is heard until it's hushed" {
  var ring = Ring(4)
  ring.power(:a, [1, 2, 3])
  ring.set_smoke(2, 40)
  ring.set_smoke(3, 255)
  ring.set_smoke(4, 39)
  expect ring.listen() == 3
  expect ring.listen(hush: 3) == 2
  expect ring.listen(hush: 2) is none
  expect ring.listen() == 3
}

test "a request chooses whose call wins, but can't stop a detector that's stuck" {
  var ring = Ring(5)
  ring.power(:a, [1, 2, 3, 4])
  ring.set_health(4, :babbling)
  (first_caller, winner) = each((5, 4), (4, 4), (3, 2), (2, 2), (1, 4))
  expect ring.listen(hush: 4, first_caller: first_caller) == 4
  ring.set_smoke(2, 40)
  expect ring.listen(hush: 4, first_caller: first_caller) == winner and ring.is_calling(4)
}

test "a hush ends at any request from another era" {
  var ring = Ring(2)
  ring.power(:a, [1])
  ring.set_smoke(2, 40)
  _ = ring.listen(hush: 2, era: 7)
  _ = ring.listen(hush: 1, era: 7)
  expect not ring.is_calling(2)
  _ = ring.listen(hush: 1, era: each(0, 8, 7 + 256))
  expect ring.is_calling(2)
}

test "noise spoils one exchange" {
  var ring = Ring(1)
  ring.power(:a, [])
  ring.disturb(each(Noise { request: 1 << 20 }, Noise { pulses: 1 << 20 }))
  expect wire.reading_in(ring.ask(:a, 1), 1) is none
  expect wire.reading_in(ring.ask(:a, 1), 1) == 25
}
