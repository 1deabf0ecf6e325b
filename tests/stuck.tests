// The notices of detectors that never stop calling. calls.tests times the fires that they delay.

import ../report
import ../simulator { Noise }
import ./rig { Rig }

test "a detector that's stuck calling is named" {
  var rig = Rig(4)
  rig.ring.set_health(3, :babbling)
  rig.settle()
  expect report.for_crew(rig.driver, ["101", "102", "Laundry", "104"]) == """
    Cable: sound
    Stuck calling, needs replacing: Laundry
    Answering: 101, 102, Laundry, 104
    """
}

test "on the largest ring, it's named within 8 slots" {
  var rig = Rig(255)
  rig.run(2000)
  rig.ring.set_health(255, :babbling)
  rig.run(8)
  expect rig.stuck() == [255]
}

test "both of two stuck detectors are named, until one goes silent" {
  var rig = Rig(6)
  rig.run(500)
  rig.ring.set_health(3, :babbling)
  rig.ring.set_health(5, :babbling)
  rig.run(500)
  expect rig.stuck() == [3, 5]
  expect rig.report().lines().has("Stuck calling, needs replacing: 103, 105")

  rig.ring.set_health(5, :mute)
  rig.run(500)
  expect rig.report() == """
    Cable: sound
    Unreachable: 105
    Stuck calling, needs replacing: 103
    Answering: 101, 102, 103, 104, 106
    """
}

test "a stuck detector's notice comes with or without a fire, and lasts until it's mended" {
  var rig = Rig.running(6)
  rig.ring.set_smoke(4, each(0, 90))
  rig.settle()
  rig.ring.set_health(4, :babbling)
  rig.settle()
  rig.driver.reset_alarms()
  rig.ring.set_smoke(5, 90)
  for _ in 0..50 {
    rig.run(1)
    expect rig.stuck() == [4]
  }

  rig.ring.set_health(4, :working)
  rig.settle()
  expect rig.stuck() == []
}

test "in alarm or not, every stuck detector is named, and no mended one is" {
  var rig = Rig.running(6)
  smoke: u8 = each(0, 90)
  for address in 1..=6 {
    rig.ring.set_health(address, :babbling)
    rig.ring.set_smoke(address, smoke)
  }

  rig.settle()
  expect rig.stuck() == [1, 2, 3, 4, 5, 6]
  rig.run(each(0..24))
  for address in [1, 3, 5] { rig.ring.set_health(address, :working) }
  rig.settle()
  expect rig.stuck() == [2, 4, 6]
}

test "a break between two stuck detectors, at any moment, takes neither's notice away" {
  var rig = Rig(6)
  for address in [2, 5] { rig.ring.set_health(address, :babbling) }
  rig.run(200 + each(0..24))
  rig.ring.set_cable(3, :broken)
  for _ in 0..100 {
    rig.run(1)
    expect rig.stuck() == [2, 5]
  }
}

test "two false calls in a row are put down to noise, and three aren't" {
  var rig = Rig.running(1)
  for count in [2, 2, 3] {
    for _ in 0..count {
      expect rig.stuck() == []
      rig.ring.disturb(Noise { pulses: rig.call_pulses(1) })
      rig.run(1)
    }

    expect rig.stuck() == if count == 3 { [1] } else { [] }
    rig.run(1)
  }
}
