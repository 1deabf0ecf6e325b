// Detectors that are on the ring, but beyond the driver's count.

import ./rig { Rig }

test "a fire beyond the count is listed until a full reset, and again if it's still calling" {
  var rig = Rig.miscounted(20, 21)
  everyone = List.filled_by(20, index => "{101 + index}").join(", ")
  quiet = "Cable: broken between 120 and panel end B\nAnswering: {everyone}"
  calling = "Unknown detector calling: 21\n{quiet}"
  rig.run(2000)
  expect rig.report() == quiet
  rig.ring.set_smoke(21, 200)
  rig.run(704)
  expect rig.report() == calling and not rig.driver.has_alarm()
  rig.driver.reset_alarms()
  rig.run(704)
  expect rig.report() == calling
  rig.ring.set_smoke(21, 0)
  rig.run(1000)
  expect rig.report() == calling
  rig.driver.reset_alarms()
  expect rig.report() == quiet
  rig.run(1000)
  expect rig.report() == quiet
}
