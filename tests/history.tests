// Generated mishaps, and a trial that plays them while it keeps track of what's true of the ring.

import ../simulator { Cable, Health, Noise }
import ../smoke_loop { Driver, Status, max_mode_slots, slots_per_hour }
import ../wire { Address, DetectorCount, Stretch }
import ./rig { Rig }

// Mishaps overlap most on a small ring.
pub type SmallSize = Int where 1 <= it <= 8

// How many of a ring's detectors the driver is told of, and how many come after those.
pub data Count { counted: Counted, uncounted: Uncounted }

pub type Counted = Int where 1 <= it <= 251
pub type Uncounted = Int where 1 <= it <= 4

// Short enough that a correction can grow during a history.
pub type ShortPeriod = Int where 1 <= it <= 60

pub type Pause = Int where 0 <= it <= 40
pub type Flip = Int where 0 <= it < 32
pub type Passes = Int where 1 <= it <= 12

// This goes as far as the highest alarm level.
pub type Dust = Int where 0 <= it <= 60

// Addresses and stretches wrap round to fit the ring.
pub type Event =
  | cable(Stretch, Cable)
  | health(Address, Health)
  | smoke(Address, u8)
  | dust(Address, Dust)
  | dust_everywhere(Dust)
  | spoil_request(Flip)
  | spoil_pulses(Flip)
  | fake_call(Address)  // The request is lost too.
  | wait(Passes)
  | retest
  | reset
  | reset_room(Address)

// Each event is followed by a pause, which may be too short for the driver to catch up.
pub type History = List<(Event, Pause)> where it.size <= 24

// Short enough to run out during a history.
pub type ShortTime = Int where 1 <= it <= max_short_time

const max_short_time = 120

// What the crew does among the mishaps. With no time, a mode is asked for a day.
pub type Job =
  | take_out(Address, ShortTime?)
  | walk_test(Address, ShortTime?)
  | put_back(Address)
  | fill_with_smoke(Address)
  | air(Address)
  | mishap(Event)

pub type Shift = List<(Job, Pause)> where it.size <= 24

pub data Room { health: Health = :working, dust: u8 = 0, smoke: u8 = 0 }

// The rooms are indexed by address, so the first is unused.
pub data Trial { rig: Rig, size: DetectorCount, cable: List<Cable>, rooms: List<Room> }

// With no period, it's the usual hour, and no correction has time to grow.
pub fn Trial.new(size: DetectorCount, dust_period: ShortPeriod? = none) -> Trial {
  Trial {
    rig: Rig(size, dust_period else slots_per_hour),
    size,
    cable: List.filled(size + 1, Cable.sound),
    rooms: List.filled(size + 1, Room {}),
  }
}

// The driver is told of fewer detectors than the ring has. If it takes over a ring that's running,
// their switches are closed, so it can hear them all. Otherwise it hears the first and the last.
pub fn Trial.miscounted(count: Count, is_running: Bool) -> Trial {
  var trial = Trial(count.counted + count.uncounted)
  if is_running { trial.rig.settle() }
  trial.rig.driver = Driver(count.counted)
  trial
}

// How far above clean air the detector reads.
pub fn Room.haze(self) -> Int { Int(@dust) + Int(@smoke) }

pub fn Room.passes_power(self) -> Bool { @health is not :dead | :stuck_open }

pub fn Trial.room_at(self, address: Address) -> Address { (address - 1) % @size + 1 }

pub fn Trial.counted_room_at(self, address: Address) -> Address {
  (address - 1) % @rig.driver.size + 1
}

pub fn Trial.stretch_at(self, stretch: Stretch) -> Stretch { stretch % (@size + 1) }

pub fn Trial.can_pulse(self, room: Int) -> Bool {
  room < 1 or room > @size or @rooms[room].health is :working | :babbling | :stuck_open
}

pub fn Trial.can_answer(self, room: Int) -> Bool {
  from_a = @cable[..room].all(cable => cable == :sound)
    and @rooms[1..room].all(other => other.passes_power())
  from_b = @cable[room..].all(cable => cable == :sound)
    and @rooms[room + 1..].all(other => other.passes_power())
  (from_a or from_b) and @can_pulse(room)
}

pub fn Trial.play(edit self, history: History) {
  for (event, pause) in history {
    @apply(event)
    @run(pause)
  }
}

pub fn Trial.apply(edit self, event: Event) {
  match event {
    :cable(stretch, cable) => {
      @rig.ring.set_cable(@stretch_at(stretch), cable)
      @cable[@stretch_at(stretch)] = cable
    }
    :health(address, health) => {
      @rig.ring.set_health(@room_at(address), health)
      @rooms[@room_at(address)].health = health
    }
    :smoke(address, smoke) => {
      @rig.ring.set_smoke(@room_at(address), smoke)
      @rooms[@room_at(address)].smoke = smoke
    }
    :dust(address, dust) => {
      @rig.ring.set_dust(@room_at(address), u8(dust))
      @rooms[@room_at(address)].dust = u8(dust)
    }
    :dust_everywhere(dust) => for room in 1..=@size { @apply(:dust(room, dust)) }
    :spoil_request(bit) => @rig.ring.disturb(Noise { request: u64(1) << (bit + 16) })
    :spoil_pulses(bit) => @rig.ring.disturb(Noise { pulses: u32(1) << bit })
    :fake_call(address) => {
      @rig.ring.disturb(Noise { request: 1, pulses: @rig.call_pulses(@room_at(address)) })
    }
    :wait(passes) => @run(passes * 2 * @size)
    :retest => @rig.driver.retest_shorts()
    :reset => @rig.driver.reset_alarms()
    :reset_room(address) => @rig.driver.reset_alarm(@counted_room_at(address))
  }
}

// Works through a shift, and then runs until the only modes that are left were asked for a day.
pub fn Trial.work_shift(edit self, shift: Shift) {
  for (job, pause) in shift {
    @work(job)
    @run(pause)
  }

  while @rig.driver.statuses().any(status => 0 < status.slots_left <= max_short_time) { @run(1) }
}

pub fn Trial.work(edit self, job: Job) {
  match job {
    :take_out(address, time) => {
      @rig.driver.take_out_of_service(@room_at(address), time else max_mode_slots)
    }
    :walk_test(address, time) => {
      @rig.driver.put_under_test(@room_at(address), time else max_mode_slots)
    }
    :put_back(address) => @rig.driver.put_back(@room_at(address))
    :fill_with_smoke(address) => @apply(:smoke(address, 90))
    :air(address) => @apply(:smoke(address, 0))
    :mishap(event) => @apply(event)
  }
}

// Runs the driver, and checks every change that it makes against the room.
pub fn Trial.run(edit self, slots: Size) {
  var before = @rig.driver.statuses()
  for _ in 0..slots {
    @rig.run(1)
    after = @rig.driver.statuses()
    for index, status in after {
      if status != before[index] { @rooms[index + 1].expect_to_explain(before[index], status) }
    }

    before = after
  }
}

fn Room.expect_to_explain(self, before: Status, after: Status) {
  if before.is_in_alarm { expect after.is_in_alarm }
  if after.is_in_alarm and not before.is_in_alarm { expect @haze() >= 40 + before.correction }
  if after.correction < before.correction { expect @haze() <= after.correction }
  if after.correction > before.correction {
    expect @haze() >= after.correction and not after.is_in_alarm
  }
}
