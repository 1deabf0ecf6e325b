// Detectors that are on the ring, but beyond the driver's count.

import ../simulator { Noise }
import ../smoke_loop { Driver, alarm_slots }
import ../wire { Address, Pulses }
import ./history { Count, History, Pause, Trial }
import ./rig { Rig }

const heading = "Unknown detector calling"

test "a fire beyond the count is listed until a full reset, and again if it's still calling" {
  var rig = Rig.miscounted(20, 21)
  everyone = List.filled_by(20, index => "{101 + index}").join(", ")
  quiet = "Cable: broken between 120 and panel end B\nAnswering: {everyone}"
  calling = "Unknown detector calling: 21\n{quiet}"
  rig.run(2000)
  expect rig.report() == quiet
  rig.ring.set_smoke(21, 200)
  rig.run(704)
  expect rig.report() == calling and not rig.driver.has_alarm()
  expect rig.driver.unknown_callers() == [21]
  rig.driver.reset_alarms()
  rig.run(704)
  expect rig.report() == calling
  rig.ring.set_smoke(21, 0)
  rig.run(1000)
  expect rig.report() == calling
  rig.driver.reset_alarms()
  expect rig.report() == quiet
  rig.run(1000)
  expect rig.report() == quiet
}

test "of three callers, the first and the last are listed, and one room's reset leaves them" {
  var rig = Rig.miscounted(4, 7)
  smoky = [2, 5, 6, 7]
  quiet = "Cable: broken between 104 and panel end B\nAnswering: 101, 102, 103, 104"
  calling = "Unknown detector calling: 5, 7\n{quiet}"
  rig.run(500)
  for address in smoky { rig.ring.set_smoke(address, 90) }
  rig.run(500)
  expect rig.report() == "FIRE: 102\n{calling}"
  for address in smoky { rig.ring.set_smoke(address, 0) }
  rig.run(100)
  rig.driver.reset_alarm(2)
  rig.run(100)
  expect rig.report() == calling
  rig.driver.reset_alarms()
  expect rig.report() == quiet
}

fn Trial.uncounted(self) -> List<Int> {
  List.filled_by(@size - @rig.driver.size, index => @rig.driver.size + 1 + index)
}

fn Trial.has_reason_to_call(self, address: Address) -> Bool {
  @rooms[address].health == :babbling or (@can_pulse(address) and @rooms[address].haze() >= 40)
}

type Trouble = smoky | stuck | quiet

test "after any history, the crew is told of just the uncounted detectors that can be heard calling" (
  count: Count,
  is_running: Bool,
  troubles: [Trouble; 4],
  history: History,
) {
  set_time_limit(120s)
  var trial = Trial.miscounted(count, is_running)
  for index, address in trial.uncounted() {
    if troubles[index] == :smoky { trial.apply(:smoke(address, 40)) }
    if troubles[index] == :stuck { trial.apply(:health(address, :babbling)) }
  }

  for (event, pause) in history {
    before = trial.rig.reported(heading)
    trial.apply(event)
    trial.rig.run(pause)
    after = trial.rig.reported(heading)
    expect after == trial.uncounted().filter(address => after.has(address))
    expect event is :reset or before.all(address => after.has(address))
  }

  trial.rig.settle()
  trial.apply(:reset)
  expect trial.rig.reported(heading) == []
  trial.rig.settle()
  expect trial.rig.reported(heading) == trial.uncounted()
    .filter(address => trial.rig.ring.has_power(address) and trial.has_reason_to_call(address))

  expect trial.rig.driver.has_alarm() == not trial.rig.alarms().is_empty()
}

// Detector 5 is real, and may be calling. No other address beyond the count has a detector.
fn rig_with_a_fifth(is_calling: Bool, pause: Pause) -> Rig {
  var rig = Rig.miscounted(4, 5)
  if is_calling { rig.ring.set_health(5, :babbling) }
  rig.run(rig.settling_time() + pause)
  rig
}

test "no noise in one slot gets an address listed" (is_calling: Bool, pause: Pause, noise: Noise) {
  var rig = rig_with_a_fifth(is_calling, pause)
  rig.ring.disturb(noise)
  rig.settle()
  expect rig.reported(heading) == if is_calling { [5] } else { [] }
}

// In the call windows, that's just how a stuck detector sounds, so it can get a real one listed.
test "a run of pulses that comes in slot after slot lists no address that has no detector" {
  var rig = rig_with_a_fifth(false, 0)
  for start in 0..32 {
    for end in start + 1..=32 {
      burst: Pulses = u32((u64(1) << (32 - start)) - (u64(1) << (32 - end)))
      for _ in 0..600 {
        rig.ring.disturb(Noise { pulses: burst })
        rig.run(1)
      }
    }
  }

  expect rig.reported(heading).all(address => address == 5)
}

test "one call that's only noise lists no address, even one that has a detector" {
  var rig = rig_with_a_fifth(false, each(0..2))
  rig.ring.disturb(Noise { pulses: rig.call_pulses(each(5..=255)) })
  rig.settle()
  expect rig.reported(heading) == []
}

test "once it's listed, a smoky one slows a fire no more than a latched room does" {
  var rig = Rig.miscounted(254, 255)
  rig.ring.set_smoke(255, 90)
  rig.run(2000)
  for address in 1..=254 {
    expect not rig.ring.is_calling(255)
    rig.ring.set_smoke(address, 40)
    taken = rig.slots_until_alarm(address, alarm_slots)
    rig.run(alarm_slots - taken)
  }
}

test "stuck ones don't keep a counted detector named after it's mended" (
  count: Count,
  address: Address,
  pause: Pause,
) {
  set_time_limit(120s)
  var trial = Trial.miscounted(count, is_running: true)
  room = trial.counted_room_at(address)
  for stuck in trial.uncounted() + [room] { trial.apply(:health(stuck, :babbling)) }
  trial.rig.run(trial.rig.settling_time() + pause)
  expect trial.rig.stuck() == [room]
  trial.apply(:health(room, :working))
  trial.rig.settle()
  expect trial.rig.stuck() == []
}

test "with every other address calling, all are listed, and the one counted room is still heard" {
  var rig = Rig.running(255)
  rig.driver = Driver(1)
  is_stuck = each(false, true)
  for address in 2..=255 {
    if is_stuck { rig.ring.set_health(address, :babbling) } else { rig.ring.set_smoke(address, 90) }
  }

  rig.run(2000)
  expect rig.reported(heading) == List.filled_by(254, index => index + 2)
  expect not rig.driver.has_alarm() and rig.unreachable() == [] and rig.stuck() == []
  rig.ring.set_smoke(1, 40)
  rig.expect_alarm(1)
}
