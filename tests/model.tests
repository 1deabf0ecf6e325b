// Runs generated mishaps, and compares the driver with what's true of the ring.

import ../cable { Fault }
import ../simulator { Cable, Health }
import ../wire { DetectorCount, Stretch }
import ./history { History, Pause, Shift, ShortPeriod, SmallSize, Trial }
import ./rig { Rig, open_switch_heading }

// For the tests that try every stretch.
const fixed_size = 5

type Place = Int where 0 <= it <= fixed_size

fn Trial.is_stuck_open(self, room: Int) -> Bool {
  1 <= room <= @size and @rooms[room].health == :stuck_open
}

fn Trial.has_failed(self, room: Int) -> Bool { not @can_pulse(room) or @is_stuck_open(room) }

fn Trial.bears_out(self, fault: Fault) -> Bool {
  cable = @cable[fault.stretch]

  // Neither end can power a stretch between two open switches, which is just how a break looks.
  is_cut_off = @is_stuck_open(fault.stretch) and @is_stuck_open(fault.stretch + 1)
  match fault.kind {
    :shorted => cable == :shorted
    :broken => cable == :broken or is_cut_off
    :silent => cable != :sound or @has_failed(fault.stretch) or @has_failed(fault.stretch + 1)
  }
}

fn Trial.expect_to_catch_up(edit self) {
  @rig.settle()
  for room in 1..=@size {
    status = @rig.driver.status(room)
    expect (status.contact == :answering) == @can_answer(room)
    expect status.is_stuck_calling == (@rooms[room].health == :babbling and @can_answer(room))
    if @can_answer(room) and @rooms[room].haze() >= 40 + status.correction {
      expect status.is_in_alarm or (status.mode != :in_service and status.is_smoke_held_back)
    }
  }

  expect @rig.reported_rooms(open_switch_heading).all(room => @is_stuck_open(room))
  condition = @rig.driver.cable_condition()
  expect condition is not :checking(_)
  faults: List<Fault> = if condition is :faulty(found) { found } else { [] }
  expect faults.all(fault => @bears_out(fault))

  first = @cable.find_where(cable => cable != :sound)
  last = @cable.find_last_where(cable => cable != :sound)
  if first is not none or @rooms.any(room => room.health == :dead) { expect not faults.is_empty() }
  if @rooms.all(room => room.health is :working | :babbling) {
    expect faults.first()?.stretch == first and faults.last()?.stretch == last
    for fault in faults {
      expect (fault.kind == :shorted) == (@cable[fault.stretch] == :shorted)
      if first == last { expect fault.kind != :silent }
    }
  }

  // It has stopped closing onto shorts.
  trips = @rig.ring.trips
  @rig.settle()
  expect @rig.ring.trips == trips
}

fn Trial.expect_the_truth_after(edit self, history: History) {
  @play(history)
  @apply(:retest)
  @expect_to_catch_up()
}

test "after any history and a retest, the driver tells the truth" (
  size: SmallSize,
  dust_period: ShortPeriod?,
  history: History,
) {
  var trial = Trial(size, dust_period)
  trial.expect_the_truth_after(history)
}

test "it tells the truth on a ring of any size" (
  size: DetectorCount,
  dust_period: ShortPeriod?,
  history: History,
) {
  set_time_limit(120s)
  var trial = Trial(size, dust_period)
  trial.apply(:wait(1))
  trial.expect_the_truth_after(history)
}

test "it tells the truth whatever modes the rooms are in" (
  size: SmallSize,
  dust_period: ShortPeriod?,
  shift: Shift,
  history: History,
) {
  var trial = Trial(size, dust_period)
  trial.work_shift(shift)
  trial.expect_the_truth_after(history)
}

// Each detector's health, and whether it has a fire. This is repeated all round the ring, since the
// polls and the calls are likeliest to fall into step when the stuck ones are evenly spaced.
type Pattern = List<(Health, Bool)> where 1 <= it.size <= 6

test "whichever detectors stick, burn or are mended, just the stuck ones are named" (
  size: DetectorCount,
  break_at: Stretch?,
  rounds: [(Pattern, Pause); 3],
) {
  set_time_limit(120s)
  var trial = Trial(size)
  if break_at is some(stretch) { trial.apply(:cable(stretch, :broken)) }
  for (pattern, pause) in rounds {
    trial.run(pause)
    for room in 1..=size {
      (health, has_fire) = pattern[room % pattern.size]
      trial.apply(:health(room, health))
      trial.apply(:smoke(room, if has_fire { 200 } else { 0 }))
    }

    trial.expect_to_catch_up()
  }
}

test "no retest is needed unless a short has gone away" (
  size: SmallSize,
  dust_period: ShortPeriod?,
  history: History,
) {
  var trial = Trial(size, dust_period)
  for (event, pause) in history {
    if event is :cable(at, _) and trial.cable[trial.stretch_at(at)] == :shorted { continue }
    trial.apply(event)
    trial.run(pause)
  }

  trial.expect_to_catch_up()
}

test "after any history, each correction comes to match its dust" (
  size: SmallSize,
  dust_period: ShortPeriod,
  history: History,
) {
  var trial = Trial(size, dust_period)
  trial.play(history)
  trial.apply(:retest)
  trial.rig.settle()

  // Each of the 20 steps takes a period, and then a wait for the next poll.
  trial.run(20 * (dust_period + 4 * (size + 2)))
  for room in 1..=size {
    if not trial.can_answer(room) { continue }
    status = trial.rig.driver.status(room)
    target = min(trial.rooms[room].haze(), 20)
    expect if status.is_in_alarm {
      status.correction <= target
    } else {
      status.correction == target
    }

    if status.correction == 20 { expect status.needs_service }
    if target <= 10 { expect not status.needs_service }
  }
}

test "a second fault at any moment of the search for the first" {
  set_time_limit(120s)
  var trial = Trial(fixed_size)
  trial.rig.settle()
  trial.apply(:cable(each(0..=fixed_size), :shorted))
  for pause in 0..30 {
    for stretch in 0..=fixed_size {
      if trial.cable[stretch] != :sound { continue }
      for cable in [Cable.shorted, :broken] {
        var later = copy trial
        later.run(pause)
        later.apply(:cable(stretch, cable))
        later.expect_to_catch_up()
      }
    }
  }
}

test "a short that flickers and then stops leaves no other stretch blamed" (
  stretch: Place,
  flickers: List<(Pause, Pause)>,
) {
  var rig = Rig.running(fixed_size)
  for (on, off) in flickers {
    rig.ring.set_cable(stretch, :shorted)
    rig.run(on % 4)
    rig.ring.set_cable(stretch, :sound)
    rig.run(off)
  }

  rig.settle()
  condition = rig.driver.cable_condition()
  if flickers.is_empty() {
    expect condition == :sound
  } else {
    expect condition == :tripped or condition == :faulty([Fault { stretch, kind: :shorted }])
  }

  expect rig.unreachable() == []
}

// The break stops the other end from taking a wrong blame back.
test "however a short flickers, no other stretch is blamed for it even for a slot" (
  stretch: Place,
  break_at: Place,
  shorted_slots: Pause,
  sound_slots: Pause,
) {
  var rig = Rig(fixed_size)
  if break_at != stretch { rig.ring.set_cable(break_at, :broken) }
  rig.settle()
  for _ in 0..4 {
    for (cable, slots) in [(Cable.shorted, shorted_slots % 4), (Cable.sound, sound_slots)] {
      rig.ring.set_cable(stretch, cable)
      for _ in 0..slots {
        rig.run(1)
        faults = rig.driver.cable_condition().faults()
        expect faults.all(fault => fault.kind != :shorted or fault.stretch == stretch)
      }
    }
  }
}
