// Says what the driver knows in the maintenance crew's terms, which are rooms.

pub module

must only panic explicitly

import ./cable { Fault }
import ./smoke_loop { Driver, Status }
import ./wire { Address }

// Returns lines of text, with the most urgent first. `rooms` has the name of each detector's room,
// in cable order.
pub fn for_crew(driver: Driver, rooms: [Text]) -> Text {
  require rooms.size == driver.size

  roll = Roll.of(driver)
  var lines = List<Text>()
  add_rooms(edit lines, "FIRE", roll.fires, rooms)

  condition = driver.cable_condition()
  add_faults(edit lines, condition.faults(), rooms)
  match condition {
    :sound => lines.push("Cable: sound")
    :checking(_) => lines.push("Cable: still being checked")
    :faulty(_) | :tripped => {}
  }

  if driver.has_unlocated_short() { lines.push("Cable: tripped by a short that isn't located") }

  add_rooms(edit lines, "Unreachable", roll.unreachable, rooms)
  add_rooms(edit lines, "Stuck calling, needs replacing", roll.stuck, rooms)
  add_rooms(edit lines, "Needs cleaning", roll.dirty, rooms)
  add_rooms(edit lines, "Answering", roll.answering, rooms)
  lines.join("\n")
}

// The detectors that go under each heading.
type Roll {
  fires: List<Address> = [],
  unreachable: List<Address> = [],
  stuck: List<Address> = [],
  dirty: List<Address> = [],
  answering: List<Address> = [],
}

fn Roll.of(driver: Driver) -> Roll {
  claim result.covers(driver, driver.size)

  var roll = Roll {}
  for index in 0..driver.size {
    invariant roll.covers(driver, index)

    address = index + 1
    status = driver.status(address)
    if status.is_in_alarm { roll.fires.push(address) }
    if status.is_stuck_calling { roll.stuck.push(address) }
    if status.needs_service { roll.dirty.push(address) }
    match status.contact {
      :answering => roll.answering.push(address)
      :unreachable => roll.unreachable.push(address)
    }
  }

  roll
}

// Each detector up to `last` is listed once under each heading that's true of it, and no other is.
spec fn Roll.covers(self, driver: Driver, last: Int) -> Bool {
  lists(@fires, driver, last, status => status.is_in_alarm)
    and lists(@unreachable, driver, last, status => status.contact != :answering)
    and lists(@stuck, driver, last, status => status.is_stuck_calling)
    and lists(@dirty, driver, last, status => status.needs_service)
    and lists(@answering, driver, last, status => status.contact == :answering)
}

spec fn lists(
  addresses: [Address],
  driver: Driver,
  last: Int,
  belongs: fn(Status) -> Bool,
) -> Bool {
  last <= driver.size
    and (every address in addresses { address <= last })
    and every address in 1..=last {
      addresses.count(listed => listed == address) == Int(belongs(driver.status(address)))
    }
}

fn add_rooms(edit lines: List<Text>, heading: Str, addresses: [Address], rooms: [Text]) {
  proved require every address in addresses { address <= rooms.size }

  if addresses.is_empty() { return }
  names = addresses.map(address => rooms[address - 1])
  lines.push("{heading}: {names.join(", ")}")
}

fn add_faults(edit lines: List<Text>, faults: [Fault], rooms: [Text]) {
  proved require every fault in faults { fault.stretch <= rooms.size }

  for fault in faults {
    problem = match fault.kind {
      :shorted => "shorted"
      :broken => "broken"
      :silent => "broken, or a detector has failed,"
    }

    before = if fault.stretch == 0 { "panel end A" } else { rooms[fault.stretch - 1][..] }
    after = if fault.stretch == rooms.size { "panel end B" } else { rooms[fault.stretch][..] }
    lines.push("Cable: {problem} between {before} and {after}")
  }
}
