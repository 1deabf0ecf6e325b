// Resetting one room's alarm.

import sim
import tasks
import ../simulator { Cable }
import ../smoke_loop { Driver, Status, alarm_slots }
import ./rig { Rig }

fn with_two_fires() -> Rig {
  var rig = Rig(6)
  rig.run(500)
  for address in [2, 5] { rig.ring.set_smoke(address, 90) }
  rig.run(100)
  expect rig.line("FIRE") == "FIRE: 102, 105"
  rig
}

test "rooms are cleared one at a time" {
  var rig = with_two_fires()
  for address in [2, 5] { rig.ring.set_smoke(address, 0) }
  rig.run(100)
  rig.driver.reset_alarm(2)
  for slots in [0, 1000] {
    rig.run(slots)
    expect rig.report() == """
      FIRE: 105
      Cable: sound
      Answering: 101, 102, 103, 104, 105, 106
      """
  }

  rig.driver.reset_alarm(5)
  expect not rig.driver.has_alarm() and rig.line("FIRE") is none
}

test "an alarm behind damaged cable outlasts another room's reset, and ends at its own" {
  var rig = with_two_fires()
  rig.ring.set_smoke(2, 0)
  for stretch in [3, 6] { rig.ring.set_cable(stretch, :broken) }
  rig.run(500)
  rig.driver.reset_alarm(2)
  rig.run(500)
  other_lines = """
    Cable: broken, or a detector has failed, between 103 and 104
    Cable: broken, or a detector has failed, between 106 and panel end B
    Unreachable: 104, 105, 106
    Answering: 101, 102, 103
    """

  expect rig.report() == "FIRE: 105\n{other_lines}"
  rig.driver.reset_alarm(5)
  expect rig.report() == other_lines
}

test "resetting a room that isn't in alarm changes nothing" {
  var rig = with_two_fires()
  before = rig.driver.statuses()
  rig.driver.reset_alarm(3)
  expect rig.driver.statuses() == before and rig.line("FIRE") == "FIRE: 102, 105"
}

test "a smoky room that's reset while it's out of service shows as held back, and keeps its time" {
  var rig = with_two_fires()
  rig.driver.take_out_of_service(2, 12_000)
  rig.run(100)
  rig.driver.reset_alarm(2)
  expect rig.driver.status(2).slots_left == 11_900
  expect rig.report() == """
    FIRE: 105
    Smoke, alarm held back: 102
    Cable: sound
    Out of service: 102 (2 min)
    Answering: 101, 102, 103, 104, 105, 106
    """

  rig.run(11_900)
  expect rig.alarms() == [5]
  rig.expect_alarm(2, limit: alarm_slots + 4, beside: 5)
}

test "a full reset clears the alarms that one room's reset has left" {
  var rig = with_two_fires()
  for address in [2, 5] { rig.ring.set_smoke(address, 0) }
  rig.run(100)
  rig.driver.reset_alarm(5)
  expect rig.line("FIRE") == "FIRE: 102"
  rig.driver.reset_alarms()
  rig.run(1000)
  expect not rig.driver.has_alarm()
}

test "a room that's reset keeps its correction and its notices" {
  var rig = Rig(4, 200)
  rig.ring.set_dust(2, 30)
  rig.run(5000)
  rig.driver.put_under_test(2, 100)
  rig.run(100)
  rig.ring.set_smoke(2, 90)
  rig.run(100)
  rig.ring.set_smoke(2, 0)
  rig.run(100)
  expect rig.line("FIRE") == "FIRE: 102"
  rig.driver.reset_alarm(2)
  expect rig.driver.status(2).correction == 20
  expect rig.report() == """
    Cable: sound
    Test not passed: 102
    Needs cleaning: 102
    Answering: 101, 102, 103, 104
    """
}

test "a room's reset forgets no pass, stuck detector, short or trip" {
  var rig = with_two_fires()
  rig.driver.put_under_test(2, 6000)
  for address in [2, 5] { rig.ring.set_health(address, :babbling) }
  rig.ring.set_cable(3, :shorted)
  rig.ring.set_cable(3, each(Cable.shorted, :sound))
  rig.settle()
  before = rig.driver.status(2)
  cable = rig.driver.cable_condition()
  expect before.mode == :under_test(:passed) and cable is :tripped | :faulty(_)

  rig.driver.reset_alarm(2)
  expect rig.driver.status(2) == Status { ..before, is_in_alarm: false, is_smoke_held_back: true }
  for _ in 0..100 {
    expect rig.alarms() == [5] and rig.stuck() == [2, 5] and rig.driver.cable_condition() == cable
    rig.run(1)
  }
}

// Polling alone would take too long on this ring.
test "a room that's reset while it still has smoke raises its alarm again in time" {
  var rig = Rig(255)
  rig.ring.set_cable(50, each(Cable.all))
  for address in [30, 200] { rig.ring.set_smoke(address, 40) }
  rig.run(5000 + each(0..4))
  rig.ring.set_smoke(30, 0)
  rig.driver.reset_alarm(200)
  expect rig.alarms() == [30]
  rig.expect_alarm(200, beside: 30)
}

test "an address that isn't installed panics, as it does for a status" {
  sim.allow_panics(1)
  address = each(0, 7, 255, 256)
  is_reset = each(false, true)
  expect tasks.isolated(() => {
    var driver = Driver(6)
    if is_reset { driver.reset_alarm(address) } else { _ = driver.status(address) }
  }) fails tasks.StopReport { reason: :panic, .. }
}
