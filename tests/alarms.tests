import ../simulator { Cable, Noise }
import ./rig { Rig }

test "40 of smoke is a fire, and 39 isn't" {
  var rig = Rig.running(4)
  address = each(1..5)
  rig.ring.set_smoke(address, 39)
  rig.settle()
  expect not rig.driver.has_alarm()
  rig.ring.set_smoke(address, 40)
  rig.settle()
  expect rig.alarms() == [address] and rig.driver.has_alarm()
}

test "an alarm outlasts its smoke, its cable and a retest, until it's reset" {
  var rig = Rig.running(5)
  rig.ring.set_smoke(3, 100)
  rig.settle()
  rig.ring.set_smoke(3, 0)
  rig.ring.set_cable(2, each(Cable.shorted, :broken))
  rig.ring.set_cable(3, each(Cable.shorted, :broken))
  rig.settle()
  expect rig.alarms() == [3] and rig.unreachable() == [3]

  rig.ring.set_cable(2, :sound)
  rig.driver.retest_shorts()
  rig.settle()
  expect rig.alarms() == [3] and rig.unreachable() == []

  rig.driver.reset_alarms()
  rig.settle()
  expect rig.alarms() == []
}

test "a reset while there's still smoke doesn't last" {
  var rig = Rig.running(5)
  rig.ring.set_smoke(3, 100)
  rig.settle()
  rig.driver.reset_alarms()
  expect rig.alarms() == []
  rig.settle()
  expect rig.alarms() == [3]
}

test "noise that adds to a reading isn't a fire" {
  var rig = Rig.running(3)
  for flips in 1..256 {
    rig.ring.disturb(Noise { pulses: u32(flips) << 16 })
    rig.run(1)
  }

  expect rig.alarms() == []
}

test "a burst of noise isn't a fire at a mute detector" {
  var rig = Rig(255)
  rig.ring.set_health(255, :mute)
  rig.run(5000)
  for _ in 0..2000 {
    rig.ring.disturb(Noise { pulses: 0x00ff_0000 })
    rig.run(1)
  }

  expect rig.alarms() == []
}
