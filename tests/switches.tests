// Detectors whose switches won't close.

import ./rig { Rig }

test "a switch that won't close is named until it's mended" {
  var rig = Rig(6)
  address = each(5, 1, 6)
  rig.run(500)
  rig.ring.set_health(address, :stuck_open)
  rig.run(256)
  expect rig.report() == """
    Cable: sound
    Switch won't close, needs replacing: {100 + address}
    Answering: 101, 102, 103, 104, 105, 106
    """

  rig.ring.set_health(address, :working)
  rig.run(256)
  expect rig.report() == "Cable: sound\nAnswering: 101, 102, 103, 104, 105, 106"
}

test "a good switch isn't named because the detectors on each side of it are mute" {
  var rig = Rig(3)
  for address in [1, 3] { rig.ring.set_health(address, :mute) }
  rig.run(1000)
  expect rig.report() == "Cable: sound\nUnreachable: 101, 103\nAnswering: 102"
}
