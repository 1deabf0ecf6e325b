// Runs generated mishaps on a small ring, and compares the driver with what's true of that ring.

import ../cable { Fault }
import ../simulator { Cable, Health, Noise }
import ./rig { Rig }

const size = 5

type Room = Int where 1 <= it <= size
type Place = Int where 0 <= it <= size
type Flip = Int where 0 <= it < 32
type Pause = Int where 0 <= it <= 40

type Event =
  | cable(Place, Cable)
  | health(Room, Health)
  | smoke(Room, u8)
  | spoil_request(Flip)
  | spoil_pulses(Flip)
  | retest
  | reset

// Each event is followed by a pause, which may be too short for the driver to catch up.
type History = List<(Event, Pause)> where it.size <= 24

// The rooms' arrays are indexed by address.
type Truth {
  cable: [Cable; size + 1] = [:sound; size + 1],
  health: [Health; size + 1] = [:working; size + 1],
  smoke: [u8; size + 1] = [0; size + 1],
  has_had_fire: [Bool; size + 1] = [false; size + 1],
}

fn Truth.can_answer(self, room: Int) -> Bool {
  from_a = @cable[..room].all(cable => cable == :sound) and not @health[1..room].has(:dead)
  from_b = @cable[room..].all(cable => cable == :sound) and not @health[room + 1..].has(:dead)
  (from_a or from_b) and @can_pulse(room)
}

fn Truth.can_pulse(self, room: Int) -> Bool {
  room < 1 or room > size or @health[room] is :working | :babbling
}

fn Truth.bears_out(self, fault: Fault) -> Bool {
  cable = @cable[fault.stretch]
  match fault.kind {
    :shorted => cable == :shorted
    :broken => cable == :broken
    :silent => cable != :sound or not @can_pulse(fault.stretch) or not @can_pulse(fault.stretch + 1)
  }
}

fn apply(event: Event, edit rig: Rig, edit truth: Truth) {
  match event {
    :cable(stretch, cable) => {
      rig.ring.set_cable(stretch, cable)
      truth.cable[stretch] = cable
    }
    :health(room, health) => {
      rig.ring.set_health(room, health)
      truth.health[room] = health
    }
    :smoke(room, smoke) => {
      rig.ring.set_smoke(room, smoke)
      truth.smoke[room] = smoke
      if smoke >= 40 { truth.has_had_fire[room] = true }
    }
    :spoil_request(bit) => rig.ring.disturb(Noise { request: u64(1) << (bit + 16) })
    :spoil_pulses(bit) => rig.ring.disturb(Noise { pulses: u32(1) << bit })
    :retest => rig.driver.retest_shorts()
    :reset => {
      rig.driver.reset_alarms()
      for room in 1..=size { truth.has_had_fire[room] = truth.smoke[room] >= 40 }
    }
  }
}

fn run_watching_alarms(edit rig: Rig, truth: Truth, slots: Int) {
  for _ in 0..slots {
    before = rig.alarms()
    rig.run(1)
    after = rig.alarms()
    expect before.all(room => after.has(room))
    expect after.all(room => truth.has_had_fire[room])
  }
}

fn expect_to_catch_up(edit rig: Rig, truth: Truth) {
  rig.settle()
  for room in 1..=size {
    status = rig.driver.status(room)
    expect (status.contact == :answering) == truth.can_answer(room)
    if truth.can_answer(room) and truth.smoke[room] >= 40 { expect status.is_in_alarm }
  }

  condition = rig.driver.cable_condition()
  expect condition is not :checking(_)
  faults: List<Fault> = if condition is :faulty(found) { found } else { [] }
  expect faults.all(fault => truth.bears_out(fault))

  first = truth.cable.find_where(cable => cable != :sound)
  last = truth.cable.find_last_where(cable => cable != :sound)
  if first is not none or truth.health.has(:dead) { expect not faults.is_empty() }
  if truth.health.all(health => health is :working | :babbling) {
    expect faults.first()?.stretch == first and faults.last()?.stretch == last
    for fault in faults {
      expect (fault.kind == :shorted) == (truth.cable[fault.stretch] == :shorted)
      if first == last { expect fault.kind != :silent }
    }
  }

  // It has stopped closing onto shorts.
  trips = rig.ring.trips
  rig.settle()
  expect rig.ring.trips == trips
}

test "after any history and a retest, the driver tells the truth" (history: History) {
  var rig = Rig(size), truth = Truth {}
  for (event, pause) in history {
    apply(event, edit rig, edit truth)
    run_watching_alarms(edit rig, truth, pause)
  }

  rig.driver.retest_shorts()
  expect_to_catch_up(edit rig, truth)
}

test "no retest is needed unless a short has gone away" (history: History) {
  var rig = Rig(size), truth = Truth {}
  for (event, pause) in history {
    if event is :cable(stretch, _) and truth.cable[stretch] == :shorted { continue }
    apply(event, edit rig, edit truth)
    run_watching_alarms(edit rig, truth, pause)
  }

  expect_to_catch_up(edit rig, truth)
}

test "a second fault at any moment of the search for the first" {
  set_time_limit(120s)
  var rig = Rig.running(size), truth = Truth {}
  apply(:cable(each(0..=size), :shorted), edit rig, edit truth)
  for pause in 0..30 {
    for stretch in 0..=size {
      if truth.cable[stretch] != :sound { continue }
      for cable in [Cable.shorted, :broken] {
        var later_rig = copy rig, later_truth = copy truth
        later_rig.run(pause)
        apply(:cable(stretch, cable), edit later_rig, edit later_truth)
        expect_to_catch_up(edit later_rig, later_truth)
      }
    }
  }
}

test "a short that flickers and then stops leaves no other stretch blamed" (
  stretch: Place,
  flickers: List<(Pause, Pause)>,
) {
  var rig = Rig.running(size)
  for (on, off) in flickers {
    rig.ring.set_cable(stretch, :shorted)
    rig.run(on % 4)
    rig.ring.set_cable(stretch, :sound)
    rig.run(off)
  }

  rig.settle()
  condition = rig.driver.cable_condition()
  expect condition == :sound or condition == :faulty([Fault { stretch, kind: :shorted }])
  expect rig.unreachable() == []
}
