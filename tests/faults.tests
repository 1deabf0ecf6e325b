import ../cable { Fault }
import ./rig { Rig }

test "the cable is being checked until both ends have been round twice" {
  var rig = Rig(4)
  rig.run(17)
  expect rig.driver.cable_condition() == :checking([])
  rig.run(1)
  expect rig.driver.cable_condition() == :sound
}

test "one fault is put on its own stretch, and no other is ever blamed" {
  var rig = Rig(4)
  rig.run(each(0..28))
  stretch = each(0..5)
  is_short = each(false, true)
  rig.ring.set_cable(stretch, if is_short { :shorted } else { :broken })
  for _ in 0..rig.driver.silence_limit() {
    rig.run(1)
    match rig.driver.cable_condition() {
      :sound | :tripped => {}
      :faulty(faults) | :checking(faults) => expect faults.all(fault => fault.stretch == stretch)
    }
  }

  fault = Fault { stretch, kind: if is_short { :shorted } else { :broken } }
  expect rig.driver.cable_condition() == :faulty([fault])
}

test "two faults are both reported" {
  var rig = Rig.running(6)
  rig.ring.set_cable(1, :shorted)
  rig.ring.set_cable(4, :broken)
  rig.settle()
  expect rig.driver.cable_condition()
    == :faulty([Fault { stretch: 1, kind: :shorted }, Fault { stretch: 4, kind: :silent }])
}

test "a dead detector isn't called a broken cable" {
  var rig = Rig.running(5)
  rig.ring.set_health(3, :dead)
  rig.settle()
  expect rig.driver.cable_condition()
    == :faulty([Fault { stretch: 2, kind: :silent }, Fault { stretch: 3, kind: :silent }])
}

test "the cable on both sides of a mute detector is known to be sound" {
  var rig = Rig.running(5)
  rig.ring.set_health(each(1..6), :mute)
  rig.settle()
  expect rig.driver.cable_condition() == :sound
}

test "a mended break clears by itself, and a mended short needs a retest" {
  var rig = Rig(5)
  stretch = each(0..6)
  rig.ring.set_cable(stretch, :broken)
  rig.settle()
  rig.ring.set_cable(stretch, :sound)
  rig.settle()
  expect rig.driver.cable_condition() == :sound

  rig.ring.set_cable(stretch, :shorted)
  rig.settle()
  rig.ring.set_cable(stretch, :sound)
  rig.settle()
  expect rig.driver.cable_condition() == :faulty([Fault { stretch, kind: :shorted }])
  rig.driver.retest_shorts()
  expect rig.driver.cable_condition() == :checking([])
  rig.settle()
  expect rig.driver.cable_condition() == :sound
}

test "on the smallest and largest rings, a fault is placed within the silence limit" {
  (size, stretch) = each((1, 0), (1, 1), (255, 0), (255, 1), (255, 128), (255, 254), (255, 255))
  is_short = each(false, true)
  var rig = Rig(size)
  rig.run(5 * (size + 2))
  expect rig.driver.cable_condition() == :sound
  rig.ring.set_cable(stretch, if is_short { :shorted } else { :broken })
  rig.run(rig.driver.silence_limit())
  fault = Fault { stretch, kind: if is_short { :shorted } else { :broken } }
  expect rig.driver.cable_condition() == :faulty([fault]) and rig.unreachable() == []
}

test "a short that has been cut out is reported, even between two mute detectors" {
  var rig = Rig.running(8)
  rig.ring.set_health(3, :mute)
  rig.ring.set_health(4, :mute)
  rig.ring.set_cable(3, :shorted)
  rig.settle()
  expect rig.driver.cable_condition() == :faulty([
    Fault { stretch: 2, kind: :silent },
    Fault { stretch: 3, kind: :shorted },
    Fault { stretch: 4, kind: :silent },
  ])
}

test "the cable isn't called sound while a short is cut out" {
  var rig = Rig.running(40)
  rig.ring.set_health(2, :mute)
  rig.ring.set_cable(30, :broken)
  rig.ring.set_cable(2, :shorted)
  for _ in 0..rig.driver.silence_limit() {
    rig.run(1)
    expect rig.driver.cable_condition() is not :sound
  }
}
