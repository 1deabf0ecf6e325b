// Says what the driver knows in the maintenance crew's terms, which are rooms.

pub module

must only panic explicitly

import ./cable { Fault }
import ./smoke_loop { Driver, Status }

const stuck_heading = "Stuck calling, which delays other alarms"

// Returns lines of text, with the most urgent first. `rooms` has the name of each detector's room,
// in cable order.
pub fn for_crew(driver: Driver, rooms: [Text]) -> Text {
  require rooms.size == driver.size

  statuses = driver.statuses()
  var lines = List<Text>()
  add_rooms(edit lines, "FIRE", statuses, rooms, status => status.is_in_alarm)

  condition = driver.cable_condition()
  add_faults(edit lines, condition.faults(), rooms)
  match condition {
    :sound => lines.push("Cable: sound")
    :checking(_) => lines.push("Cable: still being checked")
    :faulty(_) => {}
  }

  add_rooms(edit lines, "Unreachable", statuses, rooms, status => status.contact == :unreachable)
  add_rooms(edit lines, stuck_heading, statuses, rooms, status => status.is_stuck_calling)
  add_rooms(edit lines, "Needs cleaning", statuses, rooms, status => status.needs_service)
  add_rooms(edit lines, "Answering", statuses, rooms, status => status.contact == :answering)
  lines.join("\n")
}

fn add_rooms(
  edit lines: List<Text>,
  heading: Str,
  statuses: [Status],
  rooms: [Text],
  belongs: fn(Status) -> Bool,
) {
  require statuses.size == rooms.size

  var names = List<Text>()
  for index, status in statuses {
    if belongs(status) { names.push(rooms[index]) }
  }

  if not names.is_empty() { lines.push("{heading}: {names.join(", ")}") }
}

fn add_faults(edit lines: List<Text>, faults: [Fault], rooms: [Text]) {
  proved require every fault in faults { fault.stretch <= rooms.size }

  for fault in faults {
    problem = match fault.kind {
      :shorted => "shorted"
      :broken => "broken"
      :silent => "broken, or a detector has failed,"
    }

    before = if fault.stretch == 0 { "panel end A" } else { rooms[fault.stretch - 1][..] }
    after = if fault.stretch == rooms.size { "panel end B" } else { rooms[fault.stretch][..] }
    lines.push("Cable: {problem} between {before} and {after}")
  }
}
