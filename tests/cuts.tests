// A stretch that stays broken is reported, whatever the rest of the ring does.

import ../wire { Stretch }
import ./rig { Rig }

fn Rig.names_break(self, stretch: Stretch) -> Bool {
  @driver.cable_condition()
    .faults()
    .any(fault => fault.stretch == stretch and fault.kind != :shorted)
}

// Runs one slot, with the joints open if it's the first of a beat.
fn Rig.run_with_loose_joints(edit self, joints: [Stretch], slot: Int, beat: Int) {
  is_open = slot % beat == 0
  if is_open {
    for joint in joints { @ring.set_cable(joint, :broken) }
  }

  @run(1)
  if is_open {
    for joint in joints { @ring.set_cable(joint, :sound) }
  }
}

test "a cut is named for as long as a joint elsewhere is loose, and goes when it's mended" {
  set_time_limit(120s)
  var rig = Rig(20)
  rig.run(500)
  rig.ring.set_cable(5, :broken)
  for slot in 0..360_000 {
    rig.run_with_loose_joints([15], slot, beat: 10)
    if slot + 1 >= 704 { expect rig.names_break(5) }
  }

  expect rig.report().contains(" between 105 and 106\n")
  everyone = List.filled_by(20, index => "{101 + index}").join(", ")
  rig.run(1000)
  expect rig.report() == "Cable: broken between 105 and 106\nAnswering: {everyone}"
  rig.ring.set_cable(5, :sound)
  rig.run(1000)
  expect rig.report() == "Cable: sound\nAnswering: {everyone}"
}

test "so is a cut on the largest ring" {
  set_time_limit(120s)
  var rig = Rig(255)
  rig.run(5000)
  rig.ring.set_cable(50, :broken)
  for slot in 0..60_000 {
    rig.run_with_loose_joints([200], slot, beat: 100)
    if slot + 1 >= 8224 { expect rig.names_break(50) }
  }
}

test "a cut between two loose joints isn't called sound" {
  var rig = Rig(20)
  rig.run(500)
  rig.ring.set_cable(10, :broken)
  for slot in 0..36_000 {
    rig.run_with_loose_joints([3, 15], slot, beat: 10)
    if slot + 1 >= 704 { expect rig.driver.cable_condition() is not :sound }
  }
}
