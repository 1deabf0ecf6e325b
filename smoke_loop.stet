// A driver for a ring of smoke detectors that's powered and polled from both ends.
//
// Provide the wire.Line port, and call `step` once in every slot.
//
// The claims in this file and in proved.stet are the promises to users, unless a comment says
// otherwise. Their terms are defined in promises/, which is never compiled.

pub module

part slot, promises/rooms, promises/calls, promises/eras, promises/faults, proofs/slot

must only panic explicitly

import ./address_set { AddressSet }
import ./cable { Condition, Fault, Finding }
import ./detector { Detector, Rooms, Timing }
import ./hushes { Hushes }
import ./mode { ModeSlots }
import ./sweep { Depth, Sweep }
import ./wire { Address, Currents, DetectorCount, End, Line, Pulses, Request, Stretch }

pub type Correction = detector.Correction
pub type DustPeriod = detector.DustPeriod
pub type Mode = mode.Mode
pub type Outcome = mode.Outcome

pub const correction_cap = detector.correction_cap
pub const max_mode_slots = mode.max_mode_slots

// With the usual slot of 10 ms.
pub const slots_per_minute = 6000
pub const slots_per_hour = 60 * slots_per_minute

// A fire that the driver can reach is latched within this many slots, on a line with no noise or
// trips. Each other detector that's calling adds up to 4, whether it has a fire or is stuck.
pub const alarm_slots = 5

pub type Contact = answering | unreachable

pub data Status {
  address: Address,
  contact: Contact,
  is_in_alarm: Bool,
  // How much of its reading is put down to dust.
  correction: Correction,
  // Its correction has reached the cap, and it hasn't been cleaned since.
  needs_service: Bool,
  // It's answering, but calls without a fire and can't be hushed.
  is_stuck_calling: Bool = false,
  // Its readings only raise an alarm while it's in service.
  mode: Mode = :in_service,
  // How many slots have to run before it's back in service.
  slots_left: Int = 0,
  // It's answering and its last reading was at a fire's level, but its mode keeps it from an alarm.
  is_smoke_held_back: Bool = false,
  // A test of it ended without a pass, and it hasn't passed one since.
  has_missed_test: Bool = false,
  // It's unreachable with no alarm, and its last reading was at a fire's level and was held back.
  is_unreachable_after_smoke: Bool = false,
  // It answers both ends, but its switch won't close, so neither can hear past it.
  is_switch_stuck_open: Bool = false,
}

// A mode was asked for less than one slot, or for more than `max_mode_slots`.
pub data TimeRefused { slots: Int }

pub type Driver {
  pub readonly size: DetectorCount,
  pub readonly dust_period: DustPeriod,
  // How many slots have passed. This is the driver's only clock.
  pub readonly slot: Size = 0,
  detectors: Rooms = [Detector.new(); wire.max_detectors + 1],
  // The addresses beyond the count that have been found calling since the last full reset.
  unknown: AddressSet = AddressSet.new(),
  sweeps: [Sweep; 2],
  // A breaker has been seen to trip since the last retest.
  has_seen_trip: Bool = false,
  turn: End = :a,
  call: Call? = none,
  hushes: Hushes = Hushes.new(),
  // Whose call wins in each end's next turn. The last one that was heard goes to the back, so none
  // is heard twice while another waits. The order has every address, counted or not.
  first_callers: [Address; 2],
} where sweeps[0].size == size and sweeps[1].size == size
  // No hush outlasts its reason.
  claim @hushes.are_reviewed_in_time(@detectors, @size, @slot)
  claim every address: Address {
    if address > @size and @hushes.hushed.has(address) { @unknown.has(address) }
  }

  // No dust period runs during a mode.
  claim every known in @detectors {
    if known.booking.ends > @slot { known.high_since is none }
  }

  // Nothing is dated in the future.
  claim every known in @detectors { (known.last_answer_slot else 0) <= @slot }
  claim every sweep in @sweeps { sweep.is_dated_by(@slot) }

  // Only a reset ends an alarm. `reset_alarm` claims that it ends no other room's.
  claim every pub method except [reset_alarms, reset_alarm] {
    @size == old @size and every address in 1..=@size {
      if (old self).status(address).is_in_alarm { @status(address).is_in_alarm }
    }
  }

  // Only a full reset takes an unknown caller off the list.
  claim every pub method except [reset_alarms] {
    every address: Address {
      if (old self).is_unknown_caller(address) { @is_unknown_caller(address) }
    }
  }

  // A mode only starts, or changes its time, when that's asked for.
  claim every pub method except [take_out_of_service, put_under_test, put_back] {
    every address in 1..=@size {
      @detectors[address].booking.ends == (old @detectors)[address].booking.ends
    }
  }

// Makes a driver for detectors that are numbered from 1 to `size`, starting at end A. A dust
// correction grows by at most one in each `dust_period` slots.
pub fn Driver.new(size: DetectorCount, dust_period: DustPeriod = slots_per_hour) -> Driver {
  claim result.size == size and result.dust_period == dust_period
  claim every address in 1..=size {
    result.status(address) == Status {
      address,
      contact: :unreachable,
      is_in_alarm: false,
      correction: 0,
      needs_service: false,
      is_stuck_calling: false,
    }
  }

  Driver { size, dust_period, sweeps: [Sweep(size); 2], first_callers: [size; 2] }
}

// Does one slot's work. The two ends take turns, and a call that's heard in a turn gets the next
// slot. A turn always follows that, so a detector that never stops calling can't stop the polling.
pub fn Driver.step(edit self) uses wire.Line {
  // It takes one slot.
  claim @slot == old @slot + 1 and @size == old @size and @dust_period == old @dust_period
  claim Line.feed.calls.size + Line.exchange.calls.size <= 1
  claim terminates

  // Every checked answer is recorded, and none is made up.
  claim @has_recorded_answers(old self) and @has_listed_unknown_callers(old self)

  // No request keeps a fire from calling, and a fire that calls gets nearer to its alarm.
  claim before Line.exchange(end, frame) { (old self).may_send(end, frame) }
  claim @has_sent_safe_levels() and @has_followed_up_calls(old self)
  claim @has_brought_fires_nearer(old self)

  // A caller that needn't be heard is hushed, and the hushes end as soon as one has to be.
  claim @has_hushed_unneeded_caller(old self) and @has_ended_era_only_if_due(old self)

  // An end never feeds a short at its own terminal. It only closes a switch when it has just been
  // seen to be on, so a trip that came before the move is never put down to it.
  claim before Line.feed(end) { (old @sweeps)[Int(end)].short != 0 }
  claim before Line.exchange(end, frame) {
    if closes_a_switch(frame) { last Line.is_fed(end) returned true }
  }

  // What's known of the cable is just what the line has shown.
  claim @has_followed_power(old self) and @is_only_sound_if_lately_crossed()
  claim @has_judged_cable(old self, :a) and @has_judged_cable(old self, :b)

  // This promises nothing more. It only keeps the proofs in proved.stet short.
  claim @has_changed_by_one_slot_at_most(old self)

  @start_slot()
  @check_breakers()
  if @call.take() is some(call) { @answer_call(call) } else { @take_turn() }

  // These only shorten the proof. Forgetting a reach can't undo them, so they're shown first.
  prove @records_only_real_crossings(old self, :a) and @records_only_real_crossings(old self, :b)
  prove @has_not_read_waiting_fires(old self)

  @forget_stale_reaches()
}

// Clears every alarm, and the list of unknown callers. A detector that still has smoke raises its
// alarm again, and an unknown one that's still calling is listed again.
pub fn Driver.reset_alarms(edit self) {
  claim identical(self, Driver {
    ..old self,
    detectors: @detectors,
    unknown: @unknown,
    hushes: @hushes,
  })

  claim every address in 1..=@size { @detectors[address].is_reset_of((old @detectors)[address]) }
  claim every address: Address { not @is_unknown_caller(address) }
  claim every hush in @hushes.latest { hush is none }
  claim every address: Address { not @hushes.hushed.has(address) }
  claim @hushes.next_review == old @hushes.next_review
  claim @hushes.era
    == (old @hushes.era + Int(any hush in old @hushes.latest { hush is not none })) % 32_768

  @hushes.end_era()
  for edit known in @detectors { known.reset_alarm() }
  @unknown = AddressSet.new()
}

// Clears one room's alarm, and leaves the others on. If the room still has smoke, it raises its
// alarm again. One that isn't in alarm is left as it is.
pub fn Driver.reset_alarm(edit self, address: Address) {
  require address <= @size

  claim @has_only_changed_room(old self, address)
  claim @detectors[address].is_reset_of((old @detectors)[address])
  claim if not (old self).status(address).is_in_alarm { identical(self, old self) }

  // The crew never loses sight of a fire, or of anything else, in a room that it hasn't checked.
  claim every other in 1..=@size {
    other == address or @status(other) == (old self).status(other)
  }

  if @detectors[address].is_in_alarm { @change_room(address, room => room.reset_alarm()) }
}

// Tries the shorted stretches again and forgets past trips, for when the crew has mended a short.
// If one is still there, its half of the ring loses power twice while it's bracketed again.
pub fn Driver.retest_shorts(edit self) {
  claim identical(self, Driver { ..old self, sweeps: @sweeps, has_seen_trip: false })
  claim every sweep in @sweeps { sweep.short is none }

  for edit sweep in @sweeps { sweep.forget_short() }
  @has_seen_trip = false
}

// Holds back a room's alarm, even for a real fire, until this many slots have run.
pub fn Driver.take_out_of_service(edit self, address: Address, slots: Int) fails TimeRefused {
  require address <= @size

  claim fails == not (1 <= slots <= 8_640_000)
  claim if fails {
    identical(self, old self)
  } else {
    @has_changed_mode(old self, address, :out_of_service, slots)
  }

  @start_mode(address, :out_of_service, slots)
}

// The same, but a reading that would be a fire passes the test. The room stays under test after
// that, so that the smoke can clear.
pub fn Driver.put_under_test(edit self, address: Address, slots: Int) fails TimeRefused {
  require address <= @size

  spec current = (old self).status(address).mode
  spec wanted = if current is :under_test(_) { current } else { Mode.under_test(:waiting) }
  claim fails == not (1 <= slots <= 8_640_000)
  claim if fails {
    identical(self, old self)
  } else {
    @has_changed_mode(old self, address, wanted, slots)
  }

  @start_mode(address, :under_test(:waiting), slots)
}

// Puts a room back in service early. One that's already in service is left as it is.
pub fn Driver.put_back(edit self, address: Address) {
  require address <= @size

  claim @has_changed_mode(old self, address, :in_service, 0)
  claim if (old self).status(address).mode == :in_service { @detectors == old @detectors }

  now = @slot
  @change_room(address, room => room.end_mode(now))
}

// Lists every installed detector, in cable order.
pub fn Driver.statuses(self) -> List<Status> {
  claim result.size == @size and every index, status in result { status == @status(index + 1) }

  List.filled_by(@size, index => @status(index + 1))
}

pub fn Driver.status(self, address: Address) -> Status {
  require address <= @size

  spec record = @detectors[address]
  claim result.address == address and result.is_in_alarm == record.is_in_alarm
  claim (result.contact == :answering)
    == (record.last_answer_slot is some(slot) and @slot - slot <= 16 * (@size + 2))
  claim result.correction == record.correction and result.correction <= 20
  claim if result.correction == 20 { result.needs_service }
  claim result.needs_service == record.needs_service
  claim result.is_stuck_calling == (record.false_calls == 3 and result.contact == :answering)
  claim result.slots_left == max(record.booking.ends - @slot, 0)
  claim (result.mode == :in_service) == (result.slots_left == 0)
  claim if result.slots_left > 0 { result.mode == record.booking.mode }
  claim result.has_missed_test
    == (record.booking.had_missed_test
      or (record.booking.mode == :under_test(:waiting) and result.slots_left == 0))
  claim result.is_smoke_held_back
    == (result.mode != :in_service
      and result.contact == :answering
      and not result.is_in_alarm
      and record.has_smoke)
  claim result.is_unreachable_after_smoke
    == (result.contact == :unreachable
      and not result.is_in_alarm
      and record.has_smoke
      and record.was_read_in_mode)

  known = @detectors[address]
  is_answering = known.is_answering(@slot, @timing())
  current = known.booking.mode_at(@slot)
  has_unlatched_smoke = known.has_smoke and not known.is_in_alarm
  Status {
    address,
    contact: if is_answering { :answering } else { :unreachable },
    is_in_alarm: known.is_in_alarm,
    correction: known.correction,
    needs_service: known.needs_service,
    is_stuck_calling: is_answering and known.is_stuck_calling(),
    mode: current,
    slots_left: known.booking.slots_left(@slot),
    is_smoke_held_back: current != :in_service and is_answering and has_unlatched_smoke,
    has_missed_test: known.booking.has_missed_test(@slot),
    is_unreachable_after_smoke: not is_answering and has_unlatched_smoke and known.was_read_in_mode,
    is_switch_stuck_open: @is_switch_stuck_open(address),
  }
}

pub fn Driver.has_alarm(self) -> Bool {
  claim result == any address in 1..=@size { @status(address).is_in_alarm }

  @detectors[1..@size + 1].any(known => known.is_in_alarm)
}

// The addresses beyond the driver's count that have been found calling since the last full reset,
// in rising order. They may be smoky or stuck, and they raise no alarm.
pub fn Driver.unknown_callers(self) -> List<Address> {
  claim every address: Address { result.has(address) == @is_unknown_caller(address) }
  claim every index in 1..result.size { result[index - 1] < result[index] }

  var callers = List<Address>()
  for address in @size + 1..wire.max_detectors + 1 {
    if @unknown.has(address) { callers.push(address) }
  }

  callers
}

pub fn Driver.cable_condition(self) -> Condition {
  claim every fault in result.faults() { fault.stretch <= @size }
  claim every fault: Fault {
    result.faults().has(fault) == cable.is_blamed(fault, @finding(:a), @finding(:b))
  }

  // The crew is told of every stretch that an end has cut out.
  claim every end: End {
    if @sweeps[Int(end)].short is some(depth) {
      result.faults().has(Fault { stretch: @stretch_from(end, depth), kind: :shorted })
    }
  }

  claim (result is :checking(_)) == (@finding(:a) is :searching or @finding(:b) is :searching)

  // The cable is never called sound with a stretch that neither end has heard across.
  claim if result is :sound | :tripped {
    (@sweeps[Int(End.a)].reach else 0) + (@sweeps[Int(End.b)].reach else 0) > @size
  }

  // Nor is it after a trip.
  claim if @has_seen_trip { result is not :sound } else { result is not :tripped }

  found = cable.diagnose(@sweeps[Int(End.a)].finding(:a), @sweeps[Int(End.b)].finding(:b))
  if found is :sound and @has_seen_trip { :tripped } else { found }
}

// Whether a breaker has tripped since the last retest, and no stretch is reported as shorted. The
// cable may have other faults too, or still be being checked.
pub fn Driver.has_unlocated_short(self) -> Bool {
  @has_seen_trip and @cable_condition().faults().all(fault => fault.kind != :shorted)
}

// A detector is unreachable once it hasn't answered for more than this many slots. That allows for
// two of the slowest passes, so that a tripped breaker alone doesn't list anything.
pub fn Driver.silence_limit(self) -> Size { 16 * (@size + 2) }

fn Driver.timing(self) -> Timing {
  Timing { dust_period: @dust_period, silence_limit: @silence_limit() }
}

// Both ends hear this detector, and neither hears past it. That's also so if all the others are
// mute, so one of those has to have answered the end on its own side.
fn Driver.is_switch_stuck_open(self, address: Address) -> Bool {
  require address <= @size

  from_a = @sweeps[Int(End.a)]
  from_b = @sweeps[Int(End.b)]
  from_a.stops_at(@depth_of(:a, address))
    and from_b.stops_at(@depth_of(:b, address))
    and (from_a.heard_several_last_pass or from_b.heard_several_last_pass)
}

fn Driver.start_mode(edit self, address: Address, wanted: Mode, slots: Int) {
  proved require wanted is :out_of_service | :under_test(:waiting)

  time = ModeSlots.of(slots) else fail TimeRefused { slots }
  now = @slot
  @change_room(address, room => room.start_mode(wanted, time, now))
}

// Every change that the crew makes to one room comes through here, so that the hushes hear of it.
fn Driver.change_room(edit self, address: Address, change: fn(edit Detector)) {
  change(edit @detectors[address])
  @hushes.record_changed_room(@slot)
}
