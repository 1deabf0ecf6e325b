import ../simulator { Noise }
import ../wire { Line, Request }
import ./rig { Rig }

test "every detector is listed, and is unreachable until it has answered" {
  var rig = Rig(5)
  expect rig.driver.statuses().map(status => status.address) == [1, 2, 3, 4, 5]
  expect rig.unreachable() == [1, 2, 3, 4, 5]
  rig.run(4)
  expect rig.unreachable() == [2, 3, 4]
  rig.run(3)
  expect rig.unreachable() == []
}

test "the ends take turns, and each polls the whole ring" {
  var rig = Rig(3)
  with Line = edit rig.ring {
    for _ in 0..10 { rig.driver.step() }
    polls = Line.exchange.calls.map(
      call => (call.args.end, Request.from_frame(call.args.frame)?.to else 0)
    )
    expect polls == [(:a, 1), (:b, 3), (:a, 2), (:b, 2), (:a, 3), (:b, 1), (:a, 1), (:b, 3)]
  }
}

test "one break loses no detector" {
  var rig = Rig(5)
  if each(false, true) { rig.settle() }
  rig.ring.set_cable(each(0..6), :broken)
  rig.settle()
  expect rig.unreachable() == []
}

test "detectors between two breaks are unreachable until one is mended" {
  var rig = Rig.running(6)
  rig.ring.set_cable(1, :broken)
  rig.ring.set_cable(4, :broken)
  rig.run(rig.driver.silence_limit() + 1)
  expect rig.unreachable() == [2, 3, 4]
  rig.ring.set_cable(each(1, 4), :sound)
  rig.settle()
  expect rig.unreachable() == []
}

test "a dead detector is the only one that's lost" {
  var rig = Rig.running(5)
  address = each(1..6)
  rig.ring.set_health(address, :dead)
  rig.settle()
  expect rig.unreachable() == [address]
}

test "polling goes on past mute detectors" {
  var rig = Rig(5)
  rig.ring.set_health(2, :mute)
  rig.ring.set_health(4, :mute)
  rig.settle()
  expect rig.unreachable() == [2, 4]
}

test "a request that's lost twice is sent a third time" {
  var rig = Rig(5)
  rig.ring.set_cable(5, :broken)
  rig.run(2)
  for _ in 0..2 {
    rig.ring.disturb(Noise { request: 1 })
    rig.run(2)
  }

  rig.run(1)
  expect rig.unreachable() == [2, 3, 4, 5]
}

test "the ring is powered again after a passing short" {
  var rig = Rig.running(5)
  rig.ring.set_cable(2, :shorted)
  rig.ring.set_cable(2, :sound)
  rig.settle()
  expect rig.ring.trips == 2 and rig.unreachable() == []
}

test "a burst of noise doesn't get a mute detector listed as answering" {
  var rig = Rig(20)
  rig.ring.set_health(14, :mute)
  rig.run(500)
  for _ in 0..200 {
    rig.ring.disturb(Noise { pulses: 0x0000_3e00 })
    rig.run(1)
    expect rig.driver.status(14).contact == :unreachable
  }
}
