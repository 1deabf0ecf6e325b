// Says what the driver knows in the maintenance crew's terms, which are rooms.

pub module

must only panic explicitly

import ./cable { Fault }
import ./smoke_loop { Driver, Status, slots_per_minute }
import ./wire { Address }

// Returns lines of text, with the most urgent first. `rooms` has the name of each detector's room,
// in cable order.
pub fn for_crew(driver: Driver, rooms: [Text]) -> Text {
  require rooms.size == driver.size

  roll = Roll.of(driver)
  var lines = List<Text>()
  add_rooms(edit lines, "FIRE", roll.fires, rooms)
  add_rooms(edit lines, "Smoke, alarm held back", roll.held_back, rooms)
  add_rooms(edit lines, "Smoke, then unreachable", roll.lost_in_smoke, rooms)
  unknown = driver.unknown_callers().map(address => "{address}")
  add_line(edit lines, "Unknown detector calling", unknown)

  condition = driver.cable_condition()
  add_faults(edit lines, condition.faults(), rooms)
  match condition {
    :sound => lines.push("Cable: sound")
    :checking(_) => lines.push("Cable: still being checked")
    :faulty(_) | :tripped => {}
  }

  if driver.has_unlocated_short() { lines.push("Cable: tripped by a short that isn't located") }

  add_rooms(edit lines, "Unreachable", roll.unreachable, rooms)
  add_modes(edit lines, "Out of service", roll.out_of_service, rooms, driver)
  add_modes(edit lines, "Under test", roll.under_test, rooms, driver)
  add_rooms(edit lines, "Stuck calling, needs replacing", roll.stuck, rooms)
  add_rooms(edit lines, "Switch won't close, needs replacing", roll.open_switches, rooms)
  add_rooms(edit lines, "Test not passed", roll.missed_tests, rooms)
  add_rooms(edit lines, "Needs cleaning", roll.dirty, rooms)
  add_rooms(edit lines, "Answering", roll.answering, rooms)
  lines.join("\n")
}

// The detectors that go under each heading.
type Roll {
  fires: List<Address> = [],
  held_back: List<Address> = [],
  lost_in_smoke: List<Address> = [],
  unreachable: List<Address> = [],
  out_of_service: List<Address> = [],
  under_test: List<Address> = [],
  stuck: List<Address> = [],
  open_switches: List<Address> = [],
  missed_tests: List<Address> = [],
  dirty: List<Address> = [],
  answering: List<Address> = [],
}

fn Roll.of(driver: Driver) -> Roll {
  claim result.covers(driver, driver.size)

  var roll = Roll {}
  for index in 0..driver.size {
    invariant roll.covers(driver, index)

    address = index + 1
    status = driver.status(address)
    if status.is_in_alarm { roll.fires.push(address) }
    if status.is_smoke_held_back { roll.held_back.push(address) }
    if status.is_unreachable_after_smoke { roll.lost_in_smoke.push(address) }
    if status.mode == :out_of_service { roll.out_of_service.push(address) }
    if status.mode is :under_test(_) { roll.under_test.push(address) }
    if status.is_stuck_calling { roll.stuck.push(address) }
    if status.is_switch_stuck_open { roll.open_switches.push(address) }
    if status.has_missed_test { roll.missed_tests.push(address) }
    if status.needs_service { roll.dirty.push(address) }
    match status.contact {
      :answering => roll.answering.push(address)
      :unreachable => roll.unreachable.push(address)
    }
  }

  roll
}

// Each detector up to `last` is listed once under each heading that's true of it, and no other is.
spec fn Roll.covers(self, driver: Driver, last: Int) -> Bool {
  lists(@fires, driver, last, status => status.is_in_alarm)
    and lists(@held_back, driver, last, status => status.is_smoke_held_back)
    and lists(@lost_in_smoke, driver, last, status => status.is_unreachable_after_smoke)
    and lists(@unreachable, driver, last, status => status.contact != :answering)
    and lists(@out_of_service, driver, last, status => status.mode == :out_of_service)
    and lists(@under_test, driver, last, status => status.mode is :under_test(_))
    and lists(@stuck, driver, last, status => status.is_stuck_calling)
    and lists(@open_switches, driver, last, status => status.is_switch_stuck_open)
    and lists(@missed_tests, driver, last, status => status.has_missed_test)
    and lists(@dirty, driver, last, status => status.needs_service)
    and lists(@answering, driver, last, status => status.contact == :answering)
}

spec fn lists(
  addresses: [Address],
  driver: Driver,
  last: Int,
  belongs: fn(Status) -> Bool,
) -> Bool {
  last <= driver.size
    and (every address in addresses { address <= last })
    and every address in 1..=last {
      addresses.count(listed => listed == address) == Int(belongs(driver.status(address)))
    }
}

fn add_rooms(edit lines: List<Text>, heading: Str, addresses: [Address], rooms: [Text]) {
  proved require every address in addresses { address <= rooms.size }

  add_line(edit lines, heading, addresses.map(address => rooms[address - 1]))
}

// Lists rooms with the time that each has left in its mode.
fn add_modes(
  edit lines: List<Text>,
  heading: Str,
  addresses: [Address],
  rooms: [Text],
  driver: Driver,
) {
  proved require rooms.size == driver.size
  proved require every address in addresses { address <= rooms.size }

  entries = addresses.map(address => {
    status = driver.status(address)
    outcome = if status.mode is :under_test(so_far) { "{so_far.name}, " } else { "" }
    "{rooms[address - 1]} ({outcome}{status.slots_left.ceil_div(slots_per_minute)} min)"
  })

  add_line(edit lines, heading, entries)
}

fn add_line(edit lines: List<Text>, heading: Str, entries: [Text]) {
  if not entries.is_empty() { lines.push("{heading}: {entries.join(", ")}") }
}

fn add_faults(edit lines: List<Text>, faults: [Fault], rooms: [Text]) {
  proved require every fault in faults { fault.stretch <= rooms.size }

  for fault in faults {
    problem = match fault.kind {
      :shorted => "shorted"
      :broken => "broken"
      :silent => "broken, or a detector has failed,"
    }

    before = if fault.stretch == 0 { "panel end A" } else { rooms[fault.stretch - 1][..] }
    after = if fault.stretch == rooms.size { "panel end B" } else { rooms[fault.stretch][..] }
    lines.push("Cable: {problem} between {before} and {after}")
  }
}
