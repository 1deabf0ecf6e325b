// Detectors whose switches won't close.

import ../simulator { Cable, Health }
import ../wire { Address }
import ./history { Event, History, Pause, SmallSize, Trial }
import ./rig { Rig, open_switch_heading }

test "a switch that won't close is named until it's mended" {
  var rig = Rig(6)
  address = each(5, 1, 6)
  rig.run(500)
  rig.ring.set_health(address, :stuck_open)
  rig.run(256)
  expect rig.report() == """
    Cable: sound
    Switch won't close, needs replacing: {100 + address}
    Answering: 101, 102, 103, 104, 105, 106
    """

  expect rig.driver.status(address).is_switch_stuck_open
  rig.ring.set_health(address, :working)
  rig.run(256)
  expect rig.report() == "Cable: sound\nAnswering: 101, 102, 103, 104, 105, 106"
}

test "a good switch isn't named because the detectors on each side of it are mute" {
  var rig = Rig(3)
  for address in [1, 3] { rig.ring.set_health(address, :mute) }
  rig.run(1000)
  expect rig.report() == "Cable: sound\nUnreachable: 101, 103\nAnswering: 102"
}

test "a break loses the rooms between it and an open switch, which is named once that's mended" {
  var rig = Rig(6)
  rig.run(500)
  rig.ring.set_health(2, :stuck_open)
  rig.run(500)
  rig.ring.set_cable(4, :broken)
  rig.run(500)
  expect rig.report() == """
    Cable: broken, or a detector has failed, between 102 and 103
    Cable: broken, or a detector has failed, between 104 and 105
    Unreachable: 103, 104
    Answering: 101, 102, 105, 106
    """

  rig.ring.set_cable(4, :sound)
  rig.run(500)
  expect rig.report() == """
    Cable: sound
    Switch won't close, needs replacing: 102
    Answering: 101, 102, 103, 104, 105, 106
    """
}

test "two open switches side by side look like a break between them" {
  var rig = Rig(6)
  rig.run(500)
  for address in [3, 4] { rig.ring.set_health(address, :stuck_open) }
  rig.run(500)
  expect rig.report() == """
    Cable: broken between 103 and 104
    Answering: 101, 102, 103, 104, 105, 106
    """
}

// On a ring of one, there's nothing beyond the switch to hear.
type TwoOrMore = Int where 2 <= it <= 255

test "after any history is mended, an open switch is named in time, and changes no cable line" (
  size: TwoOrMore,
  history: History,
  pause: Pause,
  address: Address,
) {
  set_time_limit(120s)
  var trial = Trial(size)
  trial.play(history)
  for stretch in 0..=size { trial.apply(:cable(stretch, :sound)) }
  for room in 1..=size { trial.apply(:health(room, :working)) }
  trial.rig.run(1)
  trial.apply(:retest)
  trial.rig.run(trial.rig.settling_time() + pause)
  for health in [Health.stuck_open, :working] {
    trial.apply(:health(address, health))
    for _ in 0..trial.rig.settling_time() {
      trial.rig.run(1)
      expect trial.rig.driver.cable_condition() == :sound
    }

    expect trial.rig.reported_rooms(open_switch_heading)
      == if health == :working { [] } else { [trial.room_at(address)] }
  }
}

test "one fault of another kind doesn't get a switch named, even for a slot" {
  set_time_limit(120s)
  size: SmallSize = each(1..=4)
  var running = Trial(size)
  running.rig.run(running.rig.settling_time() + each(0..2 * size))
  var faults = List<Event>()
  for stretch in 0..=size {
    for cable in [Cable.broken, :shorted] { faults.push(:cable(stretch, cable)) }
  }

  for room in 1..=size {
    for health in [Health.mute, :babbling, :dead] { faults.push(:health(room, health)) }
  }

  for fault in faults {
    var trial = copy running
    trial.apply(fault)
    for _ in 0..trial.rig.settling_time() {
      trial.rig.run(1)
      expect trial.rig.reported_rooms(open_switch_heading) == []
    }
  }
}
