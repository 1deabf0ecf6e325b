import ../cable { Fault }
import ./rig { Rig }

test "a short that's there from the start is cut out, and both halves are fed" {
  var rig = Rig(5)
  rig.ring.set_cable(each(0..6), :shorted)
  rig.settle()
  expect rig.unreachable() == [] and rig.unpowered() == []
  expect rig.ring.trips == 4

  // It's left alone from then on.
  rig.settle()
  expect rig.ring.trips == 4
}

test "a short at any moment never gets a detector listed as unreachable" {
  var rig = Rig.running(5)
  rig.run(each(0..10))
  rig.ring.set_cable(each(0..6), :shorted)
  for _ in 0..rig.settling_time() {
    rig.run(1)
    expect rig.unreachable() == []
  }

  expect rig.ring.trips <= 6 and rig.unpowered() == []
}

test "a second short loses only the detectors between, and the other half keeps its power" {
  var rig = Rig(8)
  rig.ring.set_cable(2, :shorted)
  rig.settle()
  rig.ring.set_cable(5, :shorted)
  for _ in 0..rig.settling_time() {
    rig.run(1)
    expect rig.ring.has_power(1) and rig.ring.has_power(2)
  }

  expect rig.unreachable() == [3, 4, 5]
}

test "with a short at each terminal, every detector is unreachable" {
  var rig = Rig.running(3)
  rig.ring.set_cable(0, :shorted)
  rig.ring.set_cable(3, :shorted)
  rig.settle()
  expect rig.unreachable() == [1, 2, 3]
}

test "a mended short is taken back by a retest, without a trip" {
  var rig = Rig(6)
  rig.ring.set_cable(1, :shorted)
  rig.ring.set_cable(4, :shorted)
  rig.settle()
  rig.ring.set_cable(1, :sound)
  rig.ring.set_cable(4, :sound)
  rig.settle()
  expect rig.unreachable() == [2, 3, 4]
  trips = rig.ring.trips
  rig.driver.retest_shorts()
  rig.settle()
  expect rig.unreachable() == [] and rig.ring.trips == trips
}

test "a retest of a short that's still there brackets it again" {
  var rig = Rig(5)
  rig.ring.set_cable(each(0..6), :shorted)
  rig.settle()
  rig.driver.retest_shorts()
  rig.settle()
  expect rig.unreachable() == [] and rig.ring.trips == 8
}

test "a short that clears before the other end gets there is forgotten" {
  var rig = Rig(8)
  rig.ring.set_cable(1, :shorted)
  while rig.ring.trips < 2 { rig.run(1) }
  rig.ring.set_cable(1, :sound)
  rig.settle()

  // End A now has to poll across that stretch.
  rig.ring.set_cable(8, :broken)
  rig.settle()
  expect rig.unreachable() == []
}

test "a flicker just as the two ends join isn't blamed on the stretch that joined them" {
  var rig = Rig.running(5)
  for (on, off) in [(4, 6), (2, 6), (2, 6), (2, 1), (1, 1), (3, 0)] {
    rig.ring.set_cable(4, :shorted)
    rig.run(on)
    rig.ring.set_cable(4, :sound)
    rig.run(off)
  }

  rig.settle()
  expect rig.unreachable() == []
}

test "a flicker near the panel doesn't get a sound stretch cut out further along" {
  var rig = Rig(20)
  rig.ring.set_cable(20, :broken)
  rig.settle()
  for _ in 0..3 {
    rig.ring.set_cable(1, :shorted)
    rig.ring.set_cable(1, :sound)
    rig.run(20)
  }

  rig.settle()
  expect rig.unreachable() == []
  expect rig.driver.cable_condition() == :faulty([Fault { stretch: 20, kind: :broken }])
  rig.ring.set_smoke(15, 40)
  rig.expect_alarm(15)
}
