// A new driver that takes over a ring that's running.

import ../smoke_loop { Driver }
import ./rig { Rig }

test "a new driver knows nothing of the old one's modes, notices or trips" {
  var rig = Rig(4)
  rig.run(500)
  rig.driver.put_under_test(1, 1)
  rig.driver.take_out_of_service(2, 360_000)
  rig.ring.set_smoke(2, 90)
  rig.ring.set_cable(3, :shorted)
  rig.ring.set_cable(3, :sound)
  rig.run(500)
  expect rig.report() == """
    Smoke, alarm held back: 102
    Cable: tripped by a short that isn't located
    Out of service: 102 (60 min)
    Test not passed: 101
    Answering: 101, 102, 103, 104
    """

  rig.driver = Driver(4)
  rig.run(500)
  expect rig.report() == "FIRE: 102\nCable: sound\nAnswering: 101, 102, 103, 104"
}
