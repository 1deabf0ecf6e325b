import ../report
import ../smoke_loop { Driver }
import ../wire { Line, Stretch }
import ./history { Dust, History, ShortPeriod, SmallSize, Trial }
import ./rig { Rig, open_switch_heading }

const rooms: List<Text> = ["101", "102", "Laundry", "104"]

test "before the first slot, nothing is taken to be working" {
  expect report.for_crew(Rig(4).driver, rooms)
    == "Cable: still being checked\nUnreachable: 101, 102, Laundry, 104"
}

test "a stretch is named by what's on each side of it" {
  (stretch, place) =
    each((0, "panel end A and 101"), (2, "102 and Laundry"), (4, "104 and panel end B"))

  var rig = Rig(4)
  rig.ring.set_cable(stretch, :broken)
  rig.settle()
  expect report.for_crew(rig.driver, rooms)
    == "Cable: broken between {place}\nAnswering: 101, 102, Laundry, 104"
}

test "every line of the report is in its place" {
  var rig = Rig(9)
  rig.run(500)
  rig.driver = Driver(8, 10)
  rig.ring.set_dust(7, 22)
  rig.run(1000)
  rig.driver.put_under_test(6, 1)
  rig.driver.take_out_of_service(2, 360_000)
  rig.driver.put_under_test(3, 30_000)
  for address in [1, 2, 3, 9] { rig.ring.set_smoke(address, 90) }
  rig.run(500)
  rig.ring.set_health(3, :mute)
  rig.ring.set_health(4, :stuck_open)
  rig.ring.set_health(5, :babbling)
  rig.run(1000)
  expect rig.report() == """
    FIRE: 101
    Smoke, alarm held back: 102
    Smoke, then unreachable: 103
    Unknown detector calling: 9
    Cable: sound
    Unreachable: 103
    Out of service: 102 (60 min)
    Under test: 103 (passed, 5 min)
    Stuck calling, needs replacing: 105
    Switch won't close, needs replacing: 104
    Test not passed: 106
    Needs cleaning: 107
    Answering: 101, 102, 104, 105, 106, 107, 108
    """
}

test "faults take the place of a sound cable, and a room in a mode is listed even if it's lost" {
  var rig = Rig(8, 10)
  rig.ring.set_dust(7, 22)
  rig.run(1000)
  rig.driver.put_under_test(6, 1)
  rig.driver.put_under_test(4, 30_000)
  rig.driver.take_out_of_service(2, 360_000)
  rig.driver.take_out_of_service(8, 6000)
  for address in [1, 2, 4] { rig.ring.set_smoke(address, 90) }
  rig.ring.set_health(5, :babbling)
  rig.ring.set_cable(7, :broken)
  rig.ring.set_cable(8, :shorted)
  rig.run(1000)
  expect rig.report() == """
    FIRE: 101
    Smoke, alarm held back: 102, 104
    Cable: broken, or a detector has failed, between 107 and 108
    Cable: shorted between 108 and panel end B
    Unreachable: 108
    Out of service: 102 (60 min), 108 (1 min)
    Under test: 104 (passed, 5 min)
    Stuck calling, needs replacing: 105
    Test not passed: 106
    Needs cleaning: 107
    Answering: 101, 102, 103, 104, 105, 106, 107
    """
}

test "a fire that has destroyed its detector still comes first" {
  var rig = Rig(4, 10)
  rig.ring.set_dust(3, 22)
  rig.ring.set_smoke(2, 90)
  rig.run(400)
  rig.ring.set_cable(1, :shorted)
  rig.ring.set_health(2, :dead)
  rig.settle()
  expect report.for_crew(rig.driver, rooms) == """
    FIRE: 102
    Cable: shorted between 101 and 102
    Cable: broken, or a detector has failed, between 102 and Laundry
    Unreachable: 102
    Needs cleaning: Laundry
    Answering: 101, Laundry, 104
    """
}

const unlocated = "Cable: tripped by a short that isn't located"

fn Rig.cable_lines(self) -> Text {
  @report().lines().filter(line => line.starts_with("Cable")).join("\n")
}

test "a short that keeps coming and going is reported until a retest" {
  var rig = Rig(20)
  rig.run(500)
  for _ in 0..50 {
    rig.ring.set_cable(7, :shorted)
    rig.ring.set_cable(7, :sound)
    rig.run(100)
  }

  rig.run(1000)
  expect rig.cable_lines() == unlocated
  rig.driver.reset_alarms()
  rig.run(each(0, 1000))
  expect rig.cable_lines() == unlocated
  rig.driver.retest_shorts()
  rig.run(1000)
  expect rig.cable_lines() == "Cable: sound"
}

test "a short that's located gets one line, and a retest after its repair leaves none" {
  var rig = Rig(20)
  rig.run(500)
  rig.ring.set_cable(7, :shorted)
  rig.run(1000)
  expect rig.cable_lines() == "Cable: shorted between 107 and 108"
  rig.ring.set_cable(7, :sound)
  rig.driver.retest_shorts()
  rig.run(1000)
  expect rig.cable_lines() == "Cable: sound"
}

test "a short that isn't located follows the other cable lines" {
  var rig = Rig.running(6)
  rig.ring.set_cable(4, :broken)
  rig.ring.set_cable(2, :shorted)
  rig.ring.set_cable(2, :sound)
  rig.run(1)
  expect rig.cable_lines() == "Cable: still being checked\n{unlocated}"
  rig.settle()
  expect rig.cable_lines() == "Cable: broken between 104 and 105\n{unlocated}"
  expect rig.driver.has_unlocated_short()
}

fn expect_a_full_report(rig: Rig) {
  size = rig.driver.size
  text = rig.report()
  expect rig.reported_rooms("FIRE") == rig.alarms()
  expect text.starts_with("FIRE") == rig.driver.has_alarm()
  expect rig.reported_rooms("Stuck calling, needs replacing") == rig.stuck()
  expect rig.reported_rooms(open_switch_heading)
    == rig.addresses_where(status => status.is_switch_stuck_open)

  expect rig.reported_rooms("Needs cleaning") == rig.addresses_where(status => status.needs_service)
  expect rig.reported_rooms("Unreachable") == rig.unreachable()
  expect (rig.reported_rooms("Answering") + rig.unreachable()).sorted()
    == List.filled_by(size, index => index + 1)

  condition = rig.driver.cable_condition()
  places = List.filled_by(size + 2, at => match at {
    0 => "panel end A"
    else => if at > size { "panel end B" } else { "{100 + at}" }
  })

  var cable_lines = condition.faults().map(fault => {
    place = "between {places[fault.stretch]} and {places[fault.stretch + 1]}"
    match fault.kind {
      :shorted => "Cable: shorted {place}"
      :broken => "Cable: broken {place}"
      :silent => "Cable: broken, or a detector has failed, {place}"
    }
  })

  if condition is :sound { cable_lines.push("Cable: sound") }
  if condition is :checking(_) { cable_lines.push("Cable: still being checked") }
  if rig.driver.has_unlocated_short() { cable_lines.push(unlocated) }
  expect text.lines().filter(line => line.starts_with("Cable")).join("\n") == cable_lines.join("\n")
}

test "at any point in a history, the report says all that the driver knows" (
  size: SmallSize,
  dust_period: ShortPeriod,
  dust: Dust,
  history: History,
) {
  var trial = Trial(size, dust_period)
  expect_a_full_report(trial.rig)
  trial.apply(:dust_everywhere(dust))
  trial.rig.run(20 * dust_period)
  for (event, pause) in history {
    trial.apply(event)
    trial.rig.run(pause)
    expect_a_full_report(trial.rig)
  }

  trial.rig.settle()
  expect_a_full_report(trial.rig)
}

test "on the largest ring, no list is cut short" {
  var rig = Rig(255, 1)
  for address in 1..=255 { rig.ring.set_dust(address, 30) }
  rig.run(12_000)
  for address in 1..=255 { rig.ring.set_smoke(address, 100) }
  rig.run(600)
  expect rig.driver.statuses().all(status => status.is_in_alarm and status.needs_service)
  expect_a_full_report(rig)

  rig.ring.set_cable(0, :shorted)
  rig.ring.set_cable(255, :broken)
  rig.settle()
  expect rig.unreachable().size == 255
  expect_a_full_report(rig)
}

// Runs one slot, and returns whether the line told the driver that a breaker was off.
fn Rig.step_sees_trip(edit self) -> Bool {
  with Line = edit @ring {
    earlier = Line.is_fed.calls.size
    @driver.step()
    Line.is_fed.calls[earlier..].any(call => call.result == false)
  }
}

test "the report tells of a short from the slot that sees a trip until the next retest" (
  size: SmallSize,
  history: History,
  flickers: [Stretch?; 24],
) {
  set_time_limit(120s)
  var trial = Trial(size), has_seen_trip = false
  for index, (event, pause) in history {
    // A wait would run its slots unwatched.
    if event is not :wait(_) { trial.apply(event) }
    if event is :retest { has_seen_trip = false }
    if flickers[index] is some(stretch) {
      trial.apply(:cable(stretch, :shorted))
      trial.apply(:cable(stretch, :sound))
    }

    for _ in 0..pause {
      if trial.rig.step_sees_trip() { has_seen_trip = true }
      lines = trial.rig.cable_lines()
      expect lines.ends_with(unlocated) == (has_seen_trip and not lines.contains("shorted between"))
      if has_seen_trip { expect not lines.contains("sound") }
    }
  }
}
