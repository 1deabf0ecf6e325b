// A stretch that stays broken is reported, whatever the rest of the ring does.

import ../simulator { Cable }
import ../wire { DetectorCount, End, Stretch }
import ./history { History, Pause, Trial }
import ./rig { Rig }

fn Rig.names_break(self, stretch: Stretch) -> Bool {
  @driver.cable_condition()
    .faults()
    .any(fault => fault.stretch == stretch and fault.kind != :shorted)
}

// Runs one slot, with the joints open if it's the first of a beat.
fn Rig.run_with_loose_joints(edit self, joints: [Stretch], slot: Int, beat: Int) {
  is_open = slot % beat == 0
  if is_open {
    for joint in joints { @ring.set_cable(joint, :broken) }
  }

  @run(1)
  if is_open {
    for joint in joints { @ring.set_cable(joint, :sound) }
  }
}

test "a cut is named for as long as a joint elsewhere is loose, and goes when it's mended" {
  set_time_limit(120s)
  var rig = Rig(20)
  rig.run(500)
  rig.ring.set_cable(5, :broken)
  for slot in 0..360_000 {
    rig.run_with_loose_joints([15], slot, beat: 10)
    if slot + 1 >= 704 { expect rig.names_break(5) }
  }

  expect rig.report().contains(" between 105 and 106\n")
  everyone = List.filled_by(20, index => "{101 + index}").join(", ")
  rig.run(1000)
  expect rig.report() == "Cable: broken between 105 and 106\nAnswering: {everyone}"
  rig.ring.set_cable(5, :sound)
  rig.run(1000)
  expect rig.report() == "Cable: sound\nAnswering: {everyone}"
}

test "so is a cut on the largest ring" {
  set_time_limit(120s)
  var rig = Rig(255)
  rig.run(5000)
  rig.ring.set_cable(50, :broken)
  for slot in 0..60_000 {
    rig.run_with_loose_joints([200], slot, beat: 100)
    if slot + 1 >= 8224 { expect rig.names_break(50) }
  }
}

test "a cut between two loose joints isn't called sound" {
  var rig = Rig(20)
  rig.run(500)
  rig.ring.set_cable(10, :broken)
  for slot in 0..36_000 {
    rig.run_with_loose_joints([3, 15], slot, beat: 10)
    if slot + 1 >= 704 { expect rig.driver.cable_condition() is not :sound }
  }
}

// A stretch that keeps failing for a few slots, and is then sound for a while.
data Flicker { stretch: Stretch, is_short: Bool, bad_slots: Pause, sound_slots: Pause }

type Flickers = List<Flicker> where 1 <= it.size <= 3

fn Flicker.cable_in(self, slot: Int) -> Cable {
  bad_slots = @bad_slots % 4 + 1
  if slot % (bad_slots + 1 + @sound_slots) >= bad_slots { return :sound }
  if @is_short { :shorted } else { :broken }
}

// Mends the cable and the detectors between a stretch and one end. Returns the stretches.
fn Trial.mend_side(edit self, end: End, cut: Stretch) -> List<Stretch> {
  var mended = List<Stretch>()
  for room in 1..=@size {
    if (room <= cut) != (end == :a) { continue }
    stretch = if end == :a { room - 1 } else { room }
    @apply(:health(room, :working))
    @apply(:cable(stretch, :sound))
    mended.push(stretch)
  }

  mended
}

test "whatever other stretches do, a cut is never called sound, and is named from a good side" (
  size: DetectorCount,
  history: History,
  cut_at: Stretch,
  good_side: End?,
  flickers: Flickers,
  retest_beat: Pause,
) {
  set_time_limit(120s)
  var trial = Trial(size)
  trial.rig.settle()
  trial.play(history)
  cut = trial.stretch_at(cut_at)
  spared: List<Stretch> = if good_side is some(end) { trial.mend_side(end, cut) } else { [] }
  trial.apply(:cable(cut, :broken))
  trial.apply(:retest)
  settling_time = trial.rig.settling_time()
  for slot in 0..settling_time + 200 {
    for flicker in flickers {
      stretch = trial.stretch_at(flicker.stretch)
      cable = flicker.cable_in(slot)
      if stretch != cut and trial.cable[stretch] != cable and not spared.has(stretch) {
        trial.apply(:cable(stretch, cable))
      }
    }

    if retest_beat > 0 and slot % retest_beat == 0 { trial.apply(:retest) }
    trial.rig.run(1)
    if slot + 1 < settling_time { continue }
    expect trial.rig.driver.cable_condition() is not :sound
    if good_side is not none { expect trial.rig.names_break(cut) }
  }
}
