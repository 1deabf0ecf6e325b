// Starts a fire at every moment of a generated history, and times how long its alarm takes.

import ../simulator { Noise }
import ../smoke_loop { alarm_slots, max_mode_slots }
import ../wire { Address, DetectorCount, Stretch }
import ./history { Count, Dust, Event, History, Shift, ShortPeriod, ShortTime, SmallSize, Trial }

// Gives a room the least smoke that's a fire there.
fn Trial.start_fire(edit self, room: Address) {
  smoke = 40 + @rig.driver.status(room).correction - @rooms[room].dust
  @apply(:smoke(room, u8(max(smoke, 0))))
}

// Whether a room's fire has been latched, or has passed its test.
fn Trial.has_seen_fire(self, room: Address) -> Bool {
  status = @rig.driver.status(room)
  if status.mode is :under_test(outcome) { outcome == :passed } else { status.is_in_alarm }
}

// Tries a fire on a copy of the trial. It's timed for as long as its detector has power, and each
// other detector that calls meanwhile adds 4 slots, whether it's stuck or has a fire.
fn Trial.expect_fire_to_be_heard(self, room: Address) {
  if not @can_pulse(room) or @has_seen_fire(room) { return }
  var trial = copy self, rivals = List<Int>(), slots = 0
  trial.rig.ring.disturb(Noise {})
  trial.start_fire(room)
  while trial.rig.ring.has_power(room) and not trial.has_seen_fire(room) {
    for other in 1..=@size {
      if other != room and trial.rig.ring.is_calling(other) { rivals.push_unique(other) }
    }

    expect slots < alarm_slots + 4 * rivals.size
    trial.rig.run(1)
    slots += 1
  }
}

fn Trial.play_with_fires(edit self, history: History, rooms: [Address]) {
  for (event, pause) in history {
    @apply(event)
    for _ in 0..pause {
      for room in rooms { @expect_fire_to_be_heard(@room_at(room)) }
      @rig.run(1)
    }
  }
}

test "a fire in any room at any moment is latched in time" (
  size: SmallSize,
  dust_period: ShortPeriod?,
  history: History,
) {
  set_time_limit(120s)
  var trial = Trial(size, dust_period)
  trial.play_with_fires(history, List.filled_by(size, index => index + 1))
}

// Polling alone would soon find a fire on a small ring. This one also starts with its corrections
// grown, so that they can fall.
test "the limit is the same on a dusty ring of any size" (
  size: DetectorCount,
  dust_period: ShortPeriod,
  dust: Dust,
  history: History,
  room: Address,
) {
  set_time_limit(120s)
  var trial = Trial(size, dust_period)
  trial.apply(:dust_everywhere(dust % 40))
  trial.rig.settle()
  trial.play_with_fires(history, [room])
}

type Callers = List<Address> where it.size <= 5

test "among stuck detectors and other fires, a fire is latched in time on a ring of any size" (
  size: DetectorCount,
  stuck: Callers,
  fires: Callers,
  history: History,
  room: Address,
) {
  set_time_limit(120s)
  var trial = Trial(size)
  for address in stuck { trial.apply(:health(address, :babbling)) }
  trial.rig.settle()
  for address in fires { trial.apply(:smoke(address, 200)) }
  trial.play_with_fires(history, [room])
}

test "a fire is latched in time whichever detectors are calling, counted or not" (
  count: Count,
  is_running: Bool,
  are_stuck: [Bool; 4],
  fires: Callers,
  history: History,
  room: Address,
) {
  set_time_limit(120s)
  var trial = Trial.miscounted(count, is_running)
  for index in 0..count.uncounted {
    address = count.counted + 1 + index
    trial.apply(if are_stuck[index] { :health(address, :babbling) } else { :smoke(address, 90) })
  }

  trial.rig.settle()
  for address in fires { trial.apply(:smoke(address, 200)) }
  trial.play_with_fires(history, [trial.counted_room_at(room)])
}

test "once any history has died down, no other detector delays a fire" (
  size: DetectorCount,
  history: History,
  address: Address,
) {
  set_time_limit(120s)
  var trial = Trial(size)
  trial.rig.settle()
  trial.play(history)
  for room in 1..=size {
    if trial.rooms[room].health == :babbling { trial.apply(:health(room, :working)) }
  }

  trial.apply(:retest)
  trial.rig.settle()
  room = trial.room_at(address)
  trial.start_fire(room)
  trial.run(alarm_slots)
  if trial.can_answer(room) { expect trial.rig.driver.status(room).is_in_alarm }
}

// Tries a fire as the room is put back, if it isn't in service, and then as it's put under test.
fn Trial.expect_fire_and_test_to_be_heard(self, room: Address) {
  var back = copy self, tested = copy self
  mode = @rig.driver.status(room).mode
  if mode != :in_service { back.rig.driver.put_back(room) }
  back.expect_fire_to_be_heard(room)
  if mode == :under_test(:passed) { tested.rig.driver.put_back(room) }
  tested.rig.driver.put_under_test(room, max_mode_slots)
  tested.expect_fire_to_be_heard(room)
}

fn Trial.work_with_fires(edit self, shift: Shift, rooms: [Address]) {
  for (job, pause) in shift {
    @work(job)
    for _ in 0..pause {
      for room in rooms { @expect_fire_and_test_to_be_heard(@room_at(room)) }
      @rig.run(1)
    }
  }
}

test "at any moment of a shift, in any room, a fire or a test is seen in time" (
  size: SmallSize,
  dust_period: ShortPeriod?,
  shift: Shift,
) {
  set_time_limit(120s)
  var trial = Trial(size, dust_period)
  trial.work_with_fires(shift, List.filled_by(size, index => index + 1))
}

// The room starts out hushed, and polling alone would take too long to find its fire.
test "on a ring of any size, a room that was smoky and out of service is heard in time" (
  size: DetectorCount,
  address: Address,
  time: ShortTime,
  shift: Shift,
) {
  set_time_limit(120s)
  var trial = Trial(size)
  trial.rig.settle()
  trial.work(:take_out(address, time))
  trial.work(:fill_with_smoke(address))
  trial.work_with_fires(shift, [address])
}

// The room starts out latched and hushed, as do the other fires, which its reset wakes.
test "a room that's reset alone at any moment of a shift has its next fire latched in time" (
  size: DetectorCount,
  address: Address,
  fires: Callers,
  shift: Shift,
) {
  set_time_limit(120s)
  var trial = Trial(size)
  room = trial.room_at(address)
  for fire in fires { trial.work(:fill_with_smoke(fire)) }
  trial.work(:fill_with_smoke(room))
  trial.rig.settle()
  for (job, pause) in shift {
    trial.work(job)
    for _ in 0..pause {
      var checked = copy trial
      checked.apply(:reset_room(room))
      if checked.rig.driver.status(room).mode != :in_service { checked.work(:put_back(room)) }
      expect not checked.has_seen_fire(room)
      checked.expect_fire_to_be_heard(room)
      trial.rig.run(1)
    }
  }
}

test "after any shift, smoky rooms in either mode soon stop calling, and then slow no fire" (
  size: DetectorCount,
  are_tested: [Bool; 3],
  shift: Shift,
  address: Address,
) {
  set_time_limit(120s)
  var trial = Trial(size)
  trial.rig.settle()
  fire = trial.room_at(address)
  others = List.filled_by(size, index => index + 1).filter(room => room != fire)
  for room in others {
    trial.work(if are_tested[room % 3] { :walk_test(room, none) } else { :take_out(room, none) })
    trial.work(:fill_with_smoke(room))
  }

  trial.work_shift(shift)
  for room in 1..=size {
    if trial.rooms[room].health == :babbling { trial.apply(:health(room, :working)) }
  }

  trial.apply(:retest)
  trial.work(:put_back(fire))
  trial.rig.run(16 * (size + 2))
  for _ in 0..20 {
    expect others.all(room => not trial.rig.ring.is_calling(room))
    trial.rig.run(1)
  }

  trial.start_fire(fire)
  trial.run(alarm_slots)
  if trial.can_answer(fire) { expect trial.rig.driver.status(fire).is_in_alarm }
}

// What happens before one slot. Moving the ring's only break costs no detector its power, so it
// keeps its hush, but it can miss any number of requests.
type Upset = move_break(Stretch) | lose_request | reset | reset_room(Address) | nothing

type Upsets = List<Upset> where it.size <= 12

fn Trial.move_break(edit self, stretch: Stretch) {
  if @cable.find(:broken) is some(broken) { @apply(:cable(broken, :sound)) }
  @apply(:cable(stretch, :broken))
}

// Tries a reset on a copy of the trial, once the room's fire is out.
fn Trial.expect_next_fire_to_be_heard(self, put_out: Address, reset: Event, upsets: Upsets) {
  var trial = copy self
  trial.apply(:smoke(put_out, 0))
  trial.apply(reset)
  for upset in upsets {
    match upset {
      :move_break(stretch) => trial.move_break(stretch)
      :lose_request => trial.apply(:spoil_request(0))
      :reset => trial.apply(:reset)
      :reset_room(address) => trial.apply(:reset_room(address))
      :nothing => {}
    }

    trial.rig.run(1)
  }

  for _ in 0..20 {
    trial.expect_fire_to_be_heard(trial.room_at(put_out))
    trial.rig.run(1)
  }
}

test "whatever the line does around a reset, each room's next fire is latched in time" (
  break_at: Stretch,
  fires: [Address; 4],
  upsets: Upsets,
) {
  set_time_limit(120s)
  var burning = Trial(30)
  burning.move_break(break_at)
  for fire in fires { burning.apply(:smoke(fire, 200)) }
  burning.rig.run(200)
  for put_out in fires {
    burning.rig.run(1)
    burning.expect_next_fire_to_be_heard(put_out, :reset, upsets)
    burning.expect_next_fire_to_be_heard(put_out, :reset_room(put_out), upsets)
  }
}
