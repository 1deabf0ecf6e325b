// Rooms that are put under test.

import ../smoke_loop { TimeRefused, alarm_slots }
import ./rig { Rig }

fn Rig.has_passed(self, address: Int) -> Bool {
  @driver.status(address).mode == :under_test(:passed)
}

test "a fire's reading passes a test, and a test with none leaves a notice until a later pass" {
  var rig = Rig(6)
  rig.run(500)
  for address in [1, 2] { rig.driver.put_under_test(address, 6000) }
  rig.ring.set_smoke(1, 40)
  rig.ring.set_smoke(2, 39)
  rig.run(5)
  expect rig.has_passed(1)
  rig.run(495)
  expect rig.report() == """
    Smoke, alarm held back: 101
    Cable: sound
    Under test: 101 (passed, 1 min), 102 (waiting, 1 min)
    Answering: 101, 102, 103, 104, 105, 106
    """

  for address in [1, 2] { rig.ring.set_smoke(address, 0) }
  rig.run(5500)
  ended = "Cable: sound\nTest not passed: 102\nAnswering: 101, 102, 103, 104, 105, 106"
  expect rig.report() == ended
  rig.driver.reset_alarms()
  expect rig.report() == ended

  rig.driver.put_under_test(2, 6000)
  expect rig.line("Test not passed") == "Test not passed: 102"
  rig.ring.set_smoke(2, 40)
  rig.run(5)
  expect rig.line("Test not passed") is none and rig.alarms() == []
}

test "a refused time changes nothing, and the other mode ends the first" {
  var rig = Rig(6)
  rig.run(500)
  rig.driver.take_out_of_service(4, 8_640_000)
  expect rig.line("Out of service") == "Out of service: 104 (1440 min)"
  before = rig.report()
  for slots in [0, 8_640_001] {
    expect rig.driver.take_out_of_service(4, slots) fails TimeRefused { .. }
    expect rig.driver.put_under_test(4, slots) fails TimeRefused { .. }
    expect rig.report() == before
  }

  rig.driver.put_under_test(4, 6001)
  expect rig.line("Under test") == "Under test: 104 (waiting, 2 min)"
  expect rig.line("Out of service") is none
  rig.driver.put_back(4)
  expect rig.line("Test not passed") == "Test not passed: 104"
  statuses = rig.driver.statuses()
  rig.driver.put_back(5)
  expect rig.driver.statuses() == statuses
}

type Ending = runs_out | put_back | taken_out

test "however a test ends, it leaves a notice unless it was passed, and the next starts waiting" {
  var rig = Rig.running(3)
  is_passed = each(false, true)
  rig.driver.put_under_test(2, 100)
  if is_passed { rig.ring.set_smoke(2, 40) }
  rig.run(50)
  rig.ring.set_smoke(2, 0)

  // Asking again doesn't end it.
  rig.driver.put_under_test(2, 20)
  expect rig.has_passed(2) == is_passed and not rig.driver.status(2).has_missed_test
  match each(Ending.all) {
    :runs_out => rig.run(20)
    :put_back => rig.driver.put_back(2)
    :taken_out => rig.driver.take_out_of_service(2, 100)
  }

  expect rig.driver.status(2).has_missed_test == not is_passed
  rig.driver.put_under_test(2, 100)
  expect rig.driver.status(2).mode == :under_test(:waiting)
  expect rig.driver.status(2).has_missed_test == not is_passed
}

test "a reading in a test's last slot passes it, and one in the next is a fire" {
  var rig = Rig.running(1)
  rig.driver.put_under_test(1, 10)
  is_late = each(false, true)
  rig.run(if is_late { 10 } else { 9 })
  rig.ring.set_smoke(1, 40)
  rig.run(1)
  expect rig.driver.status(1).has_missed_test == is_late and rig.driver.has_alarm() == is_late
}

test "smoke from before a test doesn't pass it, and smoke outside one clears no notice" {
  var rig = Rig.running(3)
  rig.driver.take_out_of_service(2, 1000)
  rig.ring.set_smoke(2, 90)
  rig.run(50)
  rig.ring.set_smoke(2, 0)
  rig.driver.put_under_test(2, 50)
  rig.run(50)
  rig.ring.set_smoke(2, 90)
  if each(false, true) { rig.driver.take_out_of_service(2, 1000) }
  rig.run(50)
  expect rig.driver.status(2).has_missed_test
}

test "a dusty detector needs as much smoke to pass as to raise an alarm" {
  var rig = Rig(3, 50)
  rig.ring.set_dust(2, 15)
  rig.run(1500)
  rig.driver.put_under_test(2, 6000)
  rig.ring.set_smoke(2, 39)
  rig.run(500)
  expect not rig.has_passed(2) and rig.driver.status(2).correction == 15
  rig.ring.set_smoke(2, 40)
  rig.run(alarm_slots)
  expect rig.has_passed(2)
}
