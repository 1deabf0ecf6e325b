// Rooms that are taken out of service.

import ../simulator { Cable }
import ../smoke_loop { TimeRefused }
import ./rig { Rig }

// Room 103 was taken out of service for `slots`, and has been smoky for the first `elapsed` of
// them.
fn with_held_back_smoke(smoke: u8 = 90, slots: Int = 12_000, elapsed: Int = 1000) -> Rig {
  var rig = Rig(6)
  rig.run(500)
  rig.driver.take_out_of_service(3, slots)
  rig.ring.set_smoke(3, smoke)
  rig.run(elapsed)
  rig
}

test "a fire is held back for just the time that was asked, and then latched" {
  var rig = with_held_back_smoke()
  expect rig.report() == """
    Smoke, alarm held back: 103
    Cable: sound
    Out of service: 103 (2 min)
    Answering: 101, 102, 103, 104, 105, 106
    """

  rig.run(5000)
  expect rig.line("Out of service") == "Out of service: 103 (1 min)"
  rig.run(5999)
  expect rig.line("Out of service") == "Out of service: 103 (1 min)"
  expect rig.driver.status(3).mode == :out_of_service and rig.driver.status(3).slots_left == 1
  rig.run(1)
  expect rig.driver.status(3).mode == :in_service and rig.driver.status(3).slots_left == 0
  expect rig.report() == "Cable: sound\nAnswering: 101, 102, 103, 104, 105, 106"
  rig.expect_alarm(3)
}

test "smoke that clears before the room comes back is never an alarm" {
  var rig = with_held_back_smoke()
  rig.ring.set_smoke(3, 0)
  rig.run(20_000)
  expect rig.report() == "Cable: sound\nAnswering: 101, 102, 103, 104, 105, 106"
}

test "smoke is only shown as held back while it's at a fire's level" {
  var rig = with_held_back_smoke()
  for smoke in [40, 39, 40] {
    rig.ring.set_smoke(3, u8(smoke))
    rig.run(12)
    expect rig.driver.status(3).is_smoke_held_back == (smoke == 40)
  }
}

test "the time left is rounded up to minutes, and rooms are in cable order" {
  var rig = Rig.running(6)
  for (address, slots) in [(5, 1), (3, 360_000), (6, 6001), (1, 8_640_000)] {
    rig.driver.take_out_of_service(address, slots)
  }

  expect rig.line("Out of service")
    == "Out of service: 101 (1440 min), 103 (60 min), 105 (1 min), 106 (2 min)"
}

test "a reading in a mode's last slot is held back, and one in the next slot isn't" {
  // The only detector is read in every slot.
  var rig = Rig.running(1)
  slots = each(1..=4)
  rig.driver.take_out_of_service(1, slots)
  rig.ring.set_smoke(1, 40)
  rig.run(slots)
  expect rig.alarms() == []
  rig.run(1)
  expect rig.alarms() == [1]
}

test "a latched alarm stays until it's reset, and comes back when its room is put back" {
  var rig = Rig(6)
  rig.run(500)
  rig.ring.set_smoke(2, 90)
  rig.run(100)
  rig.driver.take_out_of_service(2, 6000)
  rig.run(100)
  expect rig.report().starts_with("FIRE: 102\nCable: sound\nOut of service: 102 (1 min)\n")
  rig.driver.reset_alarms()
  rig.run(1000)
  expect rig.alarms() == [] and rig.report().starts_with("Smoke, alarm held back: 102\n")
  rig.driver.put_back(2)
  rig.expect_alarm(2)
}

test "asking again replaces the time left, with a longer or a shorter one" {
  var rig = with_held_back_smoke()
  slots = each(1, 50, 15_000)
  rig.driver.take_out_of_service(3, slots)
  expect rig.driver.status(3).slots_left == slots
  rig.run(slots)
  expect rig.alarms() == []
  rig.expect_alarm(3)
}

test "a time that's out of range is refused, and changes nothing" {
  var rig = with_held_back_smoke()
  slots = each(0, -1, 8_640_001, Int.min_value(), Int.max_value())
  before = copy rig.driver
  expect rig.driver.take_out_of_service(each(3, 4), slots) fails TimeRefused { .. }
  expect rig.driver.statuses() == before.statuses()
}

test "resets, retests and cable faults change neither the mode nor its time" {
  var rig = with_held_back_smoke()
  rig.ring.set_cable(each(2, 3), each(Cable.shorted, :broken))
  rig.run(500)
  rig.driver.reset_alarms()
  rig.driver.retest_shorts()
  rig.run(500)
  status = rig.driver.status(3)
  expect status.mode == :out_of_service and status.slots_left == 10_000
  expect rig.alarms() == [] and rig.unreachable() == []
}

test "a room comes back even while it's unreachable" {
  var rig = Rig(20)
  rig.run(500)
  rig.driver.take_out_of_service(10, 2000)
  rig.ring.set_smoke(10, 90)
  rig.run(100)
  for stretch in [7, 12] { rig.ring.set_cable(stretch, :broken) }
  rig.run(900)
  expect rig.report().contains("Unreachable: 108, 109, 110, 111, 112\nOut of service: 110 (1 min)")
  expect rig.line("Smoke, alarm held back") is none
  rig.run(1000)
  expect rig.driver.status(10).mode == :in_service and rig.driver.status(10).contact == :unreachable
  expect rig.alarms() == []
  for stretch in [7, 12] { rig.ring.set_cable(stretch, :sound) }
  rig.run(1000)
  expect rig.report().starts_with("FIRE: 110\n")
}

test "out of service, a correction doesn't grow, but cleaning still lowers it" {
  var rig = Rig(4, 200)
  rig.driver.take_out_of_service(2, 10_000)
  rig.ring.set_dust(2, 30)
  rig.run(10_200)
  expect rig.driver.status(2).correction == 0
  rig.run(5000)
  expect rig.driver.status(2).correction == 20 and rig.report().lines().has("Needs cleaning: 102")
  rig.driver.take_out_of_service(2, 10_000)
  rig.ring.set_dust(2, 0)
  rig.run(1000)
  expect rig.driver.status(2).correction == 0 and not rig.report().contains("Needs cleaning")
}

test "heavy dust from building work is a fire when the room comes back, and is never corrected" {
  var rig = Rig(4, 200)
  rig.run(500)
  rig.driver.take_out_of_service(2, 1000)
  rig.ring.set_dust(2, 45)
  for slots in [1005, 10_000] {
    rig.run(slots)
    expect rig.report() == "FIRE: 102\nCable: sound\nAnswering: 101, 102, 103, 104"
  }

  expect rig.driver.status(2).correction == 0
}

test "a dust period starts again after the shortest time out, but not if the room never left" {
  var rig = Rig(4, 200)
  rig.ring.set_dust(2, 5)
  rig.run(190)
  has_left = each(false, true)
  if has_left { rig.driver.take_out_of_service(2, 1) }
  rig.driver.put_back(2)
  rig.run(200)
  expect rig.driver.status(2).correction == if has_left { 0 } else { 1 }
}

test "a room that's out of service is named as stuck if it is, but not for smoke" {
  var rig = with_held_back_smoke()
  expect rig.stuck() == []
  rig.ring.set_smoke(3, 0)
  rig.ring.set_health(3, :babbling)
  rig.settle()
  expect rig.stuck() == [3]
}

const lost_room_report = """
  Cable: broken, or a detector has failed, between 102 and 103
  Cable: broken, or a detector has failed, between 103 and 104
  Unreachable: 103
  Out of service: 103 (1 min)
  Answering: 101, 102, 104, 105, 106
  """

test "a held-back fire that destroys its detector shows until that answers again" {
  var rig = with_held_back_smoke(200, slots: 6000, elapsed: 100)
  rig.ring.set_health(3, :dead)
  rig.run(500)
  report = "Smoke, then unreachable: 103\n{lost_room_report}"
  expect rig.report() == report
  rig.run(6000)
  expect not rig.driver.has_alarm()
  rig.driver.reset_alarms()
  rig.driver.reset_alarm(3)
  expect rig.report() == report.replace("Out of service: 103 (1 min)\n", "")
  rig.ring.set_health(3, :working)
  rig.run(500)
  expect rig.report() == "FIRE: 103\nCable: sound\nAnswering: 101, 102, 103, 104, 105, 106"
}

test "held-back smoke has no line between the end of its mode and its room becoming unreachable" {
  var rig = with_held_back_smoke(200, slots: 110, elapsed: 100)
  rig.ring.set_health(3, :dead)
  rig.run(11)
  expect rig.report() == "Cable: sound\nAnswering: 101, 102, 103, 104, 105, 106"

  // README.md gives this length for the wait.
  var waited = copy rig
  waited.run(16 * (6 + 2))
  expect waited.line("Smoke, then unreachable") == "Smoke, then unreachable: 103"

  rig.run(200)
  expect rig.report() == """
    Smoke, then unreachable: 103
    Cable: broken, or a detector has failed, between 102 and 103
    Cable: broken, or a detector has failed, between 103 and 104
    Unreachable: 103
    Answering: 101, 102, 104, 105, 106
    """
}

test "smoke that had cleared before the detector failed leaves no sign" {
  var rig = with_held_back_smoke(200, slots: 6000, elapsed: 100)
  rig.ring.set_smoke(3, 0)
  rig.run(100)
  rig.ring.set_health(3, :dead)
  rig.run(500)
  expect rig.report() == lost_room_report
}
