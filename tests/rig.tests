// A driver wired to a simulated ring, for the other tests.

import ../report
import ../simulator { Ring }
import ../smoke_loop { Driver, DustPeriod, Status, alarm_slots }
import ../wire { Address, DetectorCount, Line, Pulses, Request }

pub const open_switch_heading = "Switch won't close, needs replacing"

pub data Rig { driver: Driver, ring: Ring }

// Makes a rig that hasn't been powered yet.
pub fn Rig.new(size: DetectorCount, dust_period: DustPeriod = smoke_loop.slots_per_hour) -> Rig {
  Rig { driver: Driver(size, dust_period), ring: Ring(size) }
}

// The same, but the ring has more detectors than the driver is told of.
pub fn Rig.miscounted(count: DetectorCount, ring_size: DetectorCount) -> Rig {
  Rig { driver: Driver(count), ring: Ring(ring_size) }
}

pub fn Rig.running(size: DetectorCount) -> Rig {
  var rig = Rig(size)
  rig.settle()
  rig
}

pub fn Rig.run(edit self, slots: Size) {
  with Line = edit @ring {
    for _ in 0..slots { @driver.step() }
  }
}

// The longest that the driver may take to report a fault that stays, on a line with no noise.
pub fn Rig.settling_time(self) -> Size { 32 * (@driver.size + 2) }

// Runs for long enough that the driver has caught up with any change.
pub fn Rig.settle(edit self) { @run(@settling_time()) }

// Runs until a room is in alarm, and fails if that takes longer than the limit.
pub fn Rig.slots_until_alarm(edit self, address: Int, limit: Int) -> Int {
  var slots = 0
  while not @driver.status(address).is_in_alarm {
    expect slots < limit
    @run(1)
    slots += 1
  }

  slots
}

// Runs for the whole limit. The room's alarm has to come in that time, and to be the only one but
// for the one that it's beside.
pub fn Rig.expect_alarm(edit self, address: Int, limit: Int = alarm_slots, beside: Int? = none) {
  taken = @slots_until_alarm(address, limit)
  @run(limit - taken)
  expect @alarms() == if beside is some(other) { [address, other].sorted() } else { [address] }
}

// The pulses that would pass for a detector's call in the next slot. A copy is run to find the
// order.
pub fn Rig.call_pulses(self, from: Address) -> Pulses {
  var ahead = copy self
  with Line = edit ahead.ring {
    ahead.driver.step()
    call = Line.exchange.calls.last() else return 0
    request = Request.from_frame(call.args.frame) else panic("the driver sent a damaged frame")
    request.call_pulses(from)
  }
}

pub fn Rig.unpowered(self) -> List<Int> {
  List.filled_by(@ring.size(), index => index + 1).filter(address => not @ring.has_power(address))
}

// This and the three below read the driver's statuses, and never the report.
pub fn Rig.addresses_where(self, belongs: fn(Status) -> Bool) -> List<Int> {
  @driver.statuses().filter(belongs).map(status => status.address)
}

pub fn Rig.alarms(self) -> List<Int> { @addresses_where(status => status.is_in_alarm) }

pub fn Rig.stuck(self) -> List<Int> { @addresses_where(status => status.is_stuck_calling) }

pub fn Rig.unreachable(self) -> List<Int> {
  @addresses_where(status => status.contact == :unreachable)
}

// Reads the numbers under a heading back from the report, as the crew would.
pub fn Rig.reported(self, heading: Str) -> List<Int> {
  var numbers = List<Int>()
  for line in @report().lines() {
    entries = line.strip_prefix("{heading}: ") else continue
    for entry in entries.split_text(", ") {
      numbers.push(entry.to_int() else panic("not a number"))
    }
  }

  numbers
}

// The same for a heading that lists rooms, each of which is turned back into its address.
pub fn Rig.reported_rooms(self, heading: Str) -> List<Int> {
  @reported(heading).map(room => room - 100)
}

// The report's line with this heading, if it has one.
pub fn Rig.line(self, heading: Str) -> Text? {
  for line in @report().lines() {
    if line.starts_with("{heading}: ") { return line }
  }

  none
}

// Detector 1 is room 101, and so on.
pub fn Rig.report(self) -> Text {
  report.for_crew(@driver, List.filled_by(@driver.size, index => "{101 + index}"))
}
