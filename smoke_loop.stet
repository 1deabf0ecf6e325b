// A driver for a ring of smoke detectors that's powered and polled from both ends.
//
// Provide the wire.Line port, and call `step` once in every slot.

pub module

must only panic explicitly

import ./address_set { AddressSet }
import ./cable { Condition, Fault, Finding }
import ./detector { Detector, Rooms, Timing }
import ./hushes { Hushes }
import ./mode { ModeSlots }
import ./sweep { Depth, Sweep }
import ./wire { Address, Currents, DetectorCount, End, Line, Pulses, Request, Stretch }

pub type Correction = detector.Correction
pub type DustPeriod = detector.DustPeriod
pub type Mode = mode.Mode
pub type Outcome = mode.Outcome

pub const correction_cap = detector.correction_cap
pub const max_mode_slots = mode.max_mode_slots

// With the usual slot of 10 ms.
pub const slots_per_minute = 6000
pub const slots_per_hour = 60 * slots_per_minute

// A fire that the driver can reach is latched within this many slots, on a line with no noise or
// trips. Each other detector that's calling adds up to 4, whether it has a fire or is stuck.
pub const alarm_slots = 5

pub type Contact = answering | unreachable

pub data Status {
  address: Address,
  contact: Contact,
  is_in_alarm: Bool,
  // How much of its reading is put down to dust.
  correction: Correction,
  // Its correction has reached the cap, and it hasn't been cleaned since.
  needs_service: Bool,
  // It's answering, but calls without a fire and can't be hushed.
  is_stuck_calling: Bool = false,
  // Its readings only raise an alarm while it's in service.
  mode: Mode = :in_service,
  // How many slots have to run before it's back in service.
  slots_left: Int = 0,
  // It's answering and its last reading was at a fire's level, but its mode keeps it from an alarm.
  is_smoke_held_back: Bool = false,
  // A test of it ended without a pass, and it hasn't passed one since.
  has_missed_test: Bool = false,
  // It's unreachable with no alarm, and its last reading was at a fire's level and was held back.
  is_unreachable_after_smoke: Bool = false,
  // It answers both ends, but its switch won't close, so neither can hear past it.
  is_switch_stuck_open: Bool = false,
}

// A mode was asked for less than one slot, or for more than `max_mode_slots`.
pub data TimeRefused { slots: Int }

// A detector that has called for attention, and the end that heard it. If another one answered that
// poll, any call of its own was drowned out.
type Call { end: End, from: Address, drowned: Address? }

// What came back from one request: whether its detector gave a checked answer, and who was calling.
type Reply { has_answered: Bool, caller: Address? }

pub type Driver {
  pub readonly size: DetectorCount,
  pub readonly dust_period: DustPeriod,
  // How many slots have passed. This is the driver's only clock.
  pub readonly slot: Size = 0,
  detectors: Rooms = [Detector.new(); wire.max_detectors + 1],
  // The addresses beyond the count that have been found calling since the last full reset.
  unknown: AddressSet = AddressSet.new(),
  sweeps: [Sweep; 2],
  // A breaker has been seen to trip since the last retest.
  has_seen_trip: Bool = false,
  turn: End = :a,
  call: Call? = none,
  hushes: Hushes = Hushes.new(),
  // Whose call wins in each end's next turn. The last one that was heard goes to the back, so none
  // is heard twice while another waits. The order has every address, counted or not.
  first_callers: [Address; 2],
} where sweeps[0].size == size and sweeps[1].size == size
  claim @hushes.are_reviewed_in_time(@detectors, @size, @slot)
  claim every address: Address {
    if address > @size and @hushes.hushed.has(address) { @unknown.has(address) }
  }

  claim every known in @detectors { (known.last_answer_slot else 0) <= @slot }
  claim every known in @detectors {
    if known.booking.ends > @slot { known.high_since is none }
  }

  claim every sweep in @sweeps { sweep.is_dated_by(@slot) }

  // Only a reset ends an alarm. `reset_alarm` claims that it ends no other room's.
  claim every pub method except [reset_alarms, reset_alarm] {
    @size == old @size and every address in 1..=@size {
      if (old self).status(address).is_in_alarm { @status(address).is_in_alarm }
    }
  }

  // Only a full reset takes an unknown caller off the list.
  claim every pub method except [reset_alarms] {
    every address: Address {
      if (old self).is_unknown_caller(address) { @is_unknown_caller(address) }
    }
  }

  // A mode only starts, or changes its time, when that's asked for.
  claim every pub method except [take_out_of_service, put_under_test, put_back] {
    every address in 1..=@size {
      @detectors[address].booking.ends == (old @detectors)[address].booking.ends
    }
  }

// Makes a driver for detectors that are numbered from 1 to `size`, starting at end A. A dust
// correction grows by at most one in each `dust_period` slots.
pub fn Driver.new(size: DetectorCount, dust_period: DustPeriod = slots_per_hour) -> Driver {
  claim result.size == size and result.dust_period == dust_period
  claim every address in 1..=size {
    result.status(address) == Status {
      address,
      contact: :unreachable,
      is_in_alarm: false,
      correction: 0,
      needs_service: false,
      is_stuck_calling: false,
    }
  }

  Driver { size, dust_period, sweeps: [Sweep(size); 2], first_callers: [size; 2] }
}

// Does one slot's work. The two ends take turns, and a call that's heard in a turn gets the next
// slot. A turn always follows that, so a detector that never stops calling can't stop the polling.
pub fn Driver.step(edit self) uses wire.Line {
  claim @slot == old @slot + 1 and @size == old @size and @dust_period == old @dust_period
  claim terminates
  claim Line.feed.calls.size + Line.exchange.calls.size <= 1

  claim @has_recorded_answers(old self)
  claim @has_changed_by_one_slot_at_most(old self)
  claim before Line.feed(end) { (old @sweeps)[Int(end)].short != 0 }
  claim before Line.exchange(end, frame) {
    Request.from_frame(frame) is some(request) and (old self).may_send(end, request)
  }

  // No detector is left holding a level that would keep a fire from calling. The level that's sent
  // still suits the correction afterwards, and one only falls when a request has got through.
  claim @has_sent_safe_levels()

  // A step ends an era just when a detector that was hushed in it has to be heard. Until then, no
  // hush is forgotten.
  claim @hushes.era == (old self).next_era()
  claim (old self).must_end_hushes() or @has_kept_hushes(old self)

  // An address beyond the count is listed just when a checked answer comes from it with its call.
  claim @has_listed_unknown_callers(old self)

  // A caller that's listed, whose fire is latched, or whose alarm is held back with no test
  // waiting, is hushed.
  claim if old @call is some(call) and not @needs_hearing(call.from) {
    @hushes.latest[Int(call.end)] == call.from
  }

  // A caller that's heard in a turn is asked in the next slot.
  claim every Line.exchange(end, frame) returned currents {
    if old @call is none and caller_of(frame, currents) is some(from) { @will_ask(end, from) }
  }

  claim if old @call is some(call) {
    any Line.exchange(end, frame) returned _ {
      end == call.end and Request.from_frame(frame)?.to == call.from
    }
  }

  // A switch is only closed from an end that has just been seen to be on, so a trip that came
  // before the move is never put down to it.
  claim before Line.exchange(end, frame) {
    if Request.from_frame(frame) is some(request) and request.closes_switch {
      last Line.is_fed(end) returned true
    }
  }

  claim @blames_only_after_trips(old self, :a) and @blames_only_after_trips(old self, :b)
  claim @forgets_only_when_crossed(old self, :a) and @forgets_only_when_crossed(old self, :b)

  // An end is only taken to have heard across a stretch when it has had an answer from beyond it,
  // and its reach only stands while such answers keep coming. proved.stet puts those together.
  claim @records_only_real_crossings(old self, :a) and @records_only_real_crossings(old self, :b)
  claim every stretch in 0..=@size {
    if @cable_condition() is :sound | :tripped {
      @slot - max(@last_heard_across(:a, stretch), @last_heard_across(:b, stretch))
        <= 16 * (@size + 2)
    }
  }

  // Every trip that the line shows is remembered, and none is made up.
  claim @has_seen_trip == (old @has_seen_trip or not stays_on(:a) or not stays_on(:b))

  // An end is only taken to be off once the line has said so.
  claim every end: End {
    if (old self).is_powering(end) and stays_on(end) { @is_powering(end) }
  }

  // A fire on the line gets a slot nearer to being latched, or to passing its test. proved.stet
  // adds those up.
  claim every end: End {
    every address in 1..=@size {
      if (old self).is_powering(end)
          and line_shows_fire(end, address, (old self).status(address).correction) {
        not @is_waiting_for_fire(old self, address)
          or (@is_powering(end)
            and @status(address).correction == (old self).status(address).correction
            and @has_moved_up(old self, end, address))
      }
    }
  }

  // The helpers below repeat whatever these claims need of them, so that no proof has to search
  // their code. An importer has no saved proofs, and would give up on a search that long.
  @start_slot()
  @check_breakers()
  if @call.take() is some(call) { @answer_call(call) } else { @take_turn() }

  // Forgetting a reach can't undo this, so it's shown first.
  prove @records_only_real_crossings(old self, :a) and @records_only_real_crossings(old self, :b)

  // Any reading of a fire would have ended the wait, so a room that's still waiting gave none.
  prove every end: End {
    every address in 1..=@size {
      if line_shows_fire(end, address, (old @detectors)[address].correction)
          and @is_waiting_for_fire(old self, address) {
        @detectors[address].correction == (old @detectors)[address].correction
          and not (old self).will_ask(end, address)
      }
    }
  }

  @forget_stale_reaches()
}

// Clears every alarm, and the list of unknown callers. A detector that still has smoke raises its
// alarm again, and an unknown one that's still calling is listed again.
pub fn Driver.reset_alarms(edit self) {
  claim identical(self, Driver {
    ..old self,
    detectors: @detectors,
    unknown: @unknown,
    hushes: @hushes,
  })

  claim every address in 1..=@size { @detectors[address].is_reset_of((old @detectors)[address]) }
  claim every address: Address { not @is_unknown_caller(address) }
  claim every hush in @hushes.latest { hush is none }
  claim every address: Address { not @hushes.hushed.has(address) }
  claim @hushes.next_review == old @hushes.next_review
  claim @hushes.era
    == (old @hushes.era + Int(any hush in old @hushes.latest { hush is not none })) % 32_768

  @hushes.end_era()
  for edit known in @detectors { known.reset_alarm() }
  @unknown = AddressSet.new()
}

// Clears one room's alarm, and leaves the others on. If the room still has smoke, it raises its
// alarm again. One that isn't in alarm is left as it is.
pub fn Driver.reset_alarm(edit self, address: Address) {
  require address <= @size

  claim @has_only_changed_room(old self, address)
  claim @detectors[address].is_reset_of((old @detectors)[address])
  claim if not (old self).status(address).is_in_alarm { identical(self, old self) }

  // The crew never loses sight of a fire, or of anything else, in a room that it hasn't checked.
  claim every other in 1..=@size {
    other == address or @status(other) == (old self).status(other)
  }

  if @detectors[address].is_in_alarm { @change_room(address, room => room.reset_alarm()) }
}

// Tries the shorted stretches again and forgets past trips, for when the crew has mended a short.
// If one is still there, its half of the ring loses power twice while it's bracketed again.
pub fn Driver.retest_shorts(edit self) {
  claim identical(self, Driver { ..old self, sweeps: @sweeps, has_seen_trip: false })
  claim every sweep in @sweeps { sweep.short is none }

  for edit sweep in @sweeps { sweep.forget_short() }
  @has_seen_trip = false
}

// Holds back a room's alarm, even for a real fire, until this many slots have run.
pub fn Driver.take_out_of_service(edit self, address: Address, slots: Int) fails TimeRefused {
  require address <= @size

  claim fails == not (1 <= slots <= 8_640_000)
  claim if fails {
    identical(self, old self)
  } else {
    @has_changed_mode(old self, address, :out_of_service, slots)
  }

  @start_mode(address, :out_of_service, slots)
}

// The same, but a reading that would be a fire passes the test. The room stays under test after
// that, so that the smoke can clear.
pub fn Driver.put_under_test(edit self, address: Address, slots: Int) fails TimeRefused {
  require address <= @size

  spec current = (old self).status(address).mode
  spec wanted = if current is :under_test(_) { current } else { Mode.under_test(:waiting) }
  claim fails == not (1 <= slots <= 8_640_000)
  claim if fails {
    identical(self, old self)
  } else {
    @has_changed_mode(old self, address, wanted, slots)
  }

  @start_mode(address, :under_test(:waiting), slots)
}

// Puts a room back in service early. One that's already in service is left as it is.
pub fn Driver.put_back(edit self, address: Address) {
  require address <= @size

  claim @has_changed_mode(old self, address, :in_service, 0)
  claim if (old self).status(address).mode == :in_service { @detectors == old @detectors }

  now = @slot
  @change_room(address, room => room.end_mode(now))
}

// Lists every installed detector, in cable order.
pub fn Driver.statuses(self) -> List<Status> {
  claim result.size == @size and every index, status in result { status == @status(index + 1) }

  List.filled_by(@size, index => @status(index + 1))
}

pub fn Driver.status(self, address: Address) -> Status {
  require address <= @size

  spec record = @detectors[address]
  claim result.address == address and result.is_in_alarm == record.is_in_alarm
  claim (result.contact == :answering)
    == (record.last_answer_slot is some(slot) and @slot - slot <= 16 * (@size + 2))
  claim result.correction == record.correction and result.correction <= 20
  claim if result.correction == 20 { result.needs_service }
  claim result.needs_service == record.needs_service
  claim result.is_stuck_calling == (record.false_calls == 3 and result.contact == :answering)
  claim result.slots_left == max(record.booking.ends - @slot, 0)
  claim (result.mode == :in_service) == (result.slots_left == 0)
  claim if result.slots_left > 0 { result.mode == record.booking.mode }
  claim result.has_missed_test
    == (record.booking.had_missed_test
      or (record.booking.mode == :under_test(:waiting) and result.slots_left == 0))
  claim result.is_smoke_held_back
    == (result.mode != :in_service
      and result.contact == :answering
      and not result.is_in_alarm
      and record.has_smoke)
  claim result.is_unreachable_after_smoke
    == (result.contact == :unreachable
      and not result.is_in_alarm
      and record.has_smoke
      and record.was_read_in_mode)

  known = @detectors[address]
  is_answering = known.is_answering(@slot, @timing())
  current = known.booking.mode_at(@slot)
  has_unlatched_smoke = known.has_smoke and not known.is_in_alarm
  Status {
    address,
    contact: if is_answering { :answering } else { :unreachable },
    is_in_alarm: known.is_in_alarm,
    correction: known.correction,
    needs_service: known.needs_service,
    is_stuck_calling: is_answering and known.is_stuck_calling(),
    mode: current,
    slots_left: known.booking.slots_left(@slot),
    is_smoke_held_back: current != :in_service and is_answering and has_unlatched_smoke,
    has_missed_test: known.booking.has_missed_test(@slot),
    is_unreachable_after_smoke: not is_answering and has_unlatched_smoke and known.was_read_in_mode,
    is_switch_stuck_open: @is_switch_stuck_open(address),
  }
}

pub fn Driver.has_alarm(self) -> Bool {
  claim result == any address in 1..=@size { @status(address).is_in_alarm }

  @detectors[1..@size + 1].any(known => known.is_in_alarm)
}

// The addresses beyond the driver's count that have been found calling since the last full reset,
// in rising order. They may be smoky or stuck, and they raise no alarm.
pub fn Driver.unknown_callers(self) -> List<Address> {
  claim every address: Address { result.has(address) == @is_unknown_caller(address) }
  claim every index in 1..result.size { result[index - 1] < result[index] }

  var callers = List<Address>()
  for address in @size + 1..wire.max_detectors + 1 {
    if @unknown.has(address) { callers.push(address) }
  }

  callers
}

pub fn Driver.cable_condition(self) -> Condition {
  claim every fault in result.faults() { fault.stretch <= @size }
  claim every fault: Fault {
    result.faults().has(fault) == cable.is_blamed(fault, @finding(:a), @finding(:b))
  }

  // The crew is told of every stretch that an end has cut out.
  claim every end: End {
    if @sweeps[Int(end)].short is some(depth) {
      result.faults().has(Fault { stretch: @stretch_from(end, depth), kind: :shorted })
    }
  }

  claim (result is :checking(_)) == (@finding(:a) is :searching or @finding(:b) is :searching)

  // The cable is never called sound with a stretch that neither end has heard across.
  claim if result is :sound | :tripped {
    (@sweeps[Int(End.a)].reach else 0) + (@sweeps[Int(End.b)].reach else 0) > @size
  }

  // Nor is it after a trip.
  claim if @has_seen_trip { result is not :sound } else { result is not :tripped }

  found = cable.diagnose(@sweeps[Int(End.a)].finding(:a), @sweeps[Int(End.b)].finding(:b))
  if found is :sound and @has_seen_trip { :tripped } else { found }
}

// Whether a breaker has tripped since the last retest, and no stretch is reported as shorted. The
// cable may have other faults too, or still be being checked.
pub fn Driver.has_unlocated_short(self) -> Bool {
  @has_seen_trip and @cable_condition().faults().all(fault => fault.kind != :shorted)
}

// A detector is unreachable once it hasn't answered for more than this many slots. That allows for
// two of the slowest passes, so that a tripped breaker alone doesn't list anything.
pub fn Driver.silence_limit(self) -> Size { 16 * (@size + 2) }

fn Driver.timing(self) -> Timing {
  Timing { dust_period: @dust_period, silence_limit: @silence_limit() }
}

// Both ends hear this detector, and neither hears past it. That's also so if all the others are
// mute, so one of those has to have answered the end on its own side.
fn Driver.is_switch_stuck_open(self, address: Address) -> Bool {
  require address <= @size

  from_a = @sweeps[Int(End.a)]
  from_b = @sweeps[Int(End.b)]
  from_a.stops_at(@depth_of(:a, address))
    and from_b.stops_at(@depth_of(:b, address))
    and (from_a.heard_several_last_pass or from_b.heard_several_last_pass)
}

fn Driver.start_mode(edit self, address: Address, wanted: Mode, slots: Int) {
  proved require wanted is :out_of_service | :under_test(:waiting)

  time = ModeSlots.of(slots) else fail TimeRefused { slots }
  now = @slot
  @change_room(address, room => room.start_mode(wanted, time, now))
}

// Every change that the crew makes to one room comes through here, so that the hushes hear of it.
fn Driver.change_room(edit self, address: Address, change: fn(edit Detector)) {
  change(edit @detectors[address])
  @hushes.record_changed_room(@slot)
}

fn Driver.start_slot(edit self) {
  claim @slot == old @slot + 1 and @hushes.next_review >= @slot
  claim @hushes.era == (old self).next_era()
  claim if (old self).must_end_hushes() {
    @hushes.latest[0] is none and @hushes.latest[1] is none
  } else {
    @hushes.are_unchanged_from(old @hushes)
  }

  if @hushes.is_review_due(@slot) { @hushes.review(@detectors, @size, @slot) }
  @slot += 1
}

// An address beyond the count has nothing more to tell once it's listed.
fn Driver.hush_if_unneeded(edit self, end: End, address: Address) {
  is_unneeded = if address > @size {
    @unknown.has(address)
  } else {
    hushes.can_be_hushed(@detectors[address], @slot)
  }

  if is_unneeded { @hushes.add(end, address) }
}

fn Driver.take_turn(edit self) {
  claim @records_only_real_crossings(old self, :a) and @records_only_real_crossings(old self, :b)
  claim @has_recorded_answers(old self) and @has_listed_unknown_callers(old self)
  claim @has_sent_safe_levels() and @hushes.are_reviewed_in_time(@detectors, @size, @slot)
  claim @has_changed_by_one_slot_at_most(old self) and @has_kept_hushes(old self)
  claim @blames_only_after_trips(old self, :a) and @blames_only_after_trips(old self, :b)
  claim @forgets_only_when_crossed(old self, :a) and @forgets_only_when_crossed(old self, :b)
  claim every end: End {
    if (old self).is_powering(end) and stays_on(end) { @is_powering(end) }
  }

  claim @has_seen_trip == (old @has_seen_trip or not stays_on(:a) or not stays_on(:b))
  claim @turn != old @turn and Line.feed.calls.size + Line.exchange.calls.size <= 1
  claim if (old self).is_powering(old @turn) {
    any Line.exchange(from, _) returned _ { from == old @turn }
  }

  // Whoever is heard is asked next, and goes to the back of that end's order.
  claim every Line.exchange(from, frame) returned currents {
    from == old @turn
      and Request.from_frame(frame)?.first_caller == (old @first_callers)[Int(from)]
      and if caller_of(frame, currents) is some(heard) {
        @will_ask(from, heard)
          and wire.place_from(@first_callers[Int(from)], heard) == wire.max_detectors - 1
      }
  }

  claim @first_callers[Int(@turn)] == (old @first_callers)[Int(@turn)]

  end = @turn
  @turn = end.other()
  has_succeeded = match @sweeps[Int(end)].next_move() {
    :rest => return
    :feed => {
      Line.feed(end)
      true
    }
    :ask_and_close(depth) => @poll(end, @address_at(end, depth), closes_switch: true)
    :ask(depth) => @poll(end, @address_at(end, depth), closes_switch: false)
  }

  // An answer has crossed every stretch between this end and the detector that gave it.
  prove every stretch in 0..=@size {
    if has_succeeded and @stretch_from(end, stretch) < @sweeps[Int(end)].next {
      hears_across(end, stretch)
    }
  }

  has_other_tripped = @has_tripped(end.other())
  is_fed = Line.is_fed(end)
  if has_other_tripped or not is_fed { @has_seen_trip = true }

  edit sweep = @sweeps[Int(end)]
  if not is_fed {
    // If both ends tripped then they were joined, and the short could be anywhere.
    if has_other_tripped { sweep.record_trip() } else { sweep.record_trip_on_move() }
  } else if has_succeeded {
    sweep.record_success(@slot)
  } else {
    sweep.record_silence()
  }

  // Those are the only stretches whose record can have moved on.
  prove every stretch in 0..=@size {
    @last_heard_across(end, stretch) <= (old self).last_heard_across(end, stretch)
      or (has_succeeded and @stretch_from(end, stretch) < (old @sweeps)[Int(end)].next)
  }

  // The other end hasn't moved.
  prove @has_heard_no_more_than(old self, end.other())
}

// Makes a routine poll and listens for a call. Returns whether the detector answered.
fn Driver.poll(edit self, end: End, address: Address, closes_switch: Bool) -> Bool {
  require address <= @size

  claim @has_recorded_answers(old self) and @has_listed_unknown_callers(old self)
  claim @has_sent_safe_levels() and @hushes.are_reviewed_in_time(@detectors, @size, @slot)
  claim @has_changed_by_one_slot_at_most(old self) and @has_kept_hushes(old self)
  claim @forgets_only_when_crossed(old self, :a) and @forgets_only_when_crossed(old self, :b)
  claim @sweeps[Int(end)] == (old @sweeps)[Int(end)]
  claim @first_callers[Int(end.other())] == (old @first_callers)[Int(end.other())]
  claim @has_heard_no_more_than(old self, end.other())
  claim if result {
    any Line.exchange(from, frame) returned currents {
      from == end
        and Request.from_frame(frame)?.to == address
        and wire.reading_in(currents.pulses(), address) is not none
    }
  }

  claim @is_powering(end.other()) == (old self).is_powering(end.other())
  claim @sweeps[Int(end.other())].blames_no_more_than((old @sweeps)[Int(end.other())])

  claim Line.exchange.calls.size <= 1 and Line.exchange returned _
  claim every Line.exchange(from, frame) returned currents {
    from == end
      and Request.from_frame(frame) is some(request)
      and request.to == address
      and request.closes_switch == closes_switch
      and request.first_caller == (old @first_callers)[Int(end)]
      and if caller_of(frame, currents) is some(heard) {
        @will_ask(end, heard)
          and wire.place_from(@first_callers[Int(end)], heard) == wire.max_detectors - 1
      }
  }

  reply = @ask(end, address, closes_switch, @first_callers[Int(end)])
  if reply.caller is some(from) {
    @first_callers[Int(end)] = if from > 1 { from - 1 } else { wire.max_detectors }
    @call = Call {
      end,
      from,
      drowned: if reply.has_answered and address != from { address } else { none },
    }

    // One that can be hushed already is still asked, to see whether it obeys.
    @hush_if_unneeded(end, from)
  }

  reply.has_answered
}

fn Driver.answer_call(edit self, call: Call) {
  claim @has_recorded_answers(old self) and @has_listed_unknown_callers(old self)
  claim @has_sent_safe_levels() and @hushes.are_reviewed_in_time(@detectors, @size, @slot)
  claim @has_changed_by_one_slot_at_most(old self) and @has_kept_hushes(old self)
  claim @forgets_only_when_crossed(old self, :a) and @forgets_only_when_crossed(old self, :b)
  claim @has_heard_no_more_than(old self, :a) and @has_heard_no_more_than(old self, :b)
  claim every end: End {
    @is_powering(end) == (old self).is_powering(end)
      and @sweeps[Int(end)].blames_no_more_than((old @sweeps)[Int(end)])
  }

  claim Line.exchange.calls.size <= 1 and Line.exchange returned _
  claim every Line.exchange(from, frame) returned _ {
    from == call.end and Request.from_frame(frame)?.to == call.from
  }

  claim if not @needs_hearing(call.from) { @hushes.latest[Int(call.end)] == call.from }

  // A stuck caller can drown out every poll of a detector that has been mended. There's no need to
  // hear one again that's listed as stuck or unknown, so its slot listens for the other.
  is_listed = if call.from > @size {
    @unknown.has(call.from)
  } else {
    @detectors[call.from].is_stuck_calling()
  }

  first_caller = if is_listed { call.drowned else call.from } else { call.from }

  reply = @ask(call.end, call.from, closes_switch: false, first_caller: first_caller)
  if first_caller != call.from and reply.has_answered {
    @detectors[first_caller].record_listening(is_heard: reply.caller == first_caller)
  }

  // A caller isn't hushed until its fire is latched or its test is passed, so it calls again if its
  // answer is lost.
  @hush_if_unneeded(call.end, call.from)
}

// Asks a detector for its reading, and records it if it comes.
fn Driver.ask(
  edit self,
  end: End,
  address: Address,
  closes_switch: Bool,
  first_caller: Address,
) -> Reply {
  claim @has_recorded_answers(old self) and @has_listed_unknown_callers(old self)
  claim @has_sent_safe_levels() and @hushes.are_reviewed_in_time(@detectors, @size, @slot)
  claim @has_changed_by_one_slot_at_most(old self)
  claim @forgets_only_when_crossed(old self, :a) and @forgets_only_when_crossed(old self, :b)
  claim every other: Address {
    other == address or @detectors[other] == (old @detectors)[other]
  }

  claim @has_heard_no_more_than(old self, :a) and @has_heard_no_more_than(old self, :b)
  claim every side: End {
    @is_powering(side) == (old self).is_powering(side)
      and @sweeps[Int(side)].blames_no_more_than((old @sweeps)[Int(side)])
  }

  claim Line.exchange.calls.size <= 1 and Line.exchange returned _
  claim every Line.exchange(from, frame) returned currents {
    from == end
      and Request.from_frame(frame) is some(request)
      and request.to == address
      and request.closes_switch == closes_switch
      and request.first_caller == first_caller
      and result.caller == caller_of(frame, currents)
      and result.has_answered == (wire.reading_in(currents.pulses(), address) is not none)
  }

  is_room = address <= @size
  request = Request {
    to: address,
    closes_switch,
    call_level: if is_room { @detectors[address].call_level() } else { detector.clean_alarm_level },
    hush: @hushes.latest[Int(end)],
    era: @hushes.era,
    first_caller,
  }

  pulses = Line.exchange(end, request.frame()).pulses()
  caller = request.caller_in(pulses)
  reading = wire.reading_in(pulses, address) else return Reply { has_answered: false, caller }
  if is_room {
    @detectors[address].record_reading(reading, @slot, @timing())
    @detectors[address].record_caller(request, reading, caller)
    @sweeps[Int(end.other())].record_heard_from_far_side(@depth_of(end.other(), address))
  } else if caller == address {
    // It's in no room, so its reading isn't judged.
    @unknown.add(address)
  }

  Reply { has_answered: true, caller }
}

fn Driver.check_breakers(edit self) {
  claim @has_seen_trip == (old @has_seen_trip or not stays_on(:a) or not stays_on(:b))
  claim @has_heard_no_more_than(old self, :a) and @has_heard_no_more_than(old self, :b)
  claim every end: End {
    @sweeps[Int(end)].blames_no_more_than((old @sweeps)[Int(end)])
      and @sweeps[Int(end)].short == (old @sweeps)[Int(end)].short
      and if stays_on(end) { @is_powering(end) == (old self).is_powering(end) }
  }

  claim if @is_powering(:a) { last Line.is_fed(:a) returned true }
  claim if @is_powering(:b) { last Line.is_fed(:b) returned true }

  @check_breaker(:a)
  @check_breaker(:b)
}

fn Driver.check_breaker(edit self, end: End) {
  if @has_tripped(end) {
    @sweeps[Int(end)].record_trip()
    @has_seen_trip = true
  }
}

fn Driver.forget_stale_reaches(edit self) {
  claim every end: End {
    @is_powering(end) == (old self).is_powering(end)
      and @sweeps[Int(end)].suspect == (old @sweeps)[Int(end)].suspect
      and @sweeps[Int(end)].short == (old @sweeps)[Int(end)].short
  }

  claim @has_heard_no_more_than(old self, :a) and @has_heard_no_more_than(old self, :b)
  claim every stretch in 0..=@size {
    if @cable_condition() is :sound | :tripped {
      @slot - max(@last_heard_across(:a, stretch), @last_heard_across(:b, stretch))
        <= 16 * (@size + 2)
    }
  }

  for end in End.all {
    @sweeps[Int(end)].forget_stale_reach(@slot, @silence_limit())
  }
}

fn Driver.has_tripped(self, end: End) -> Bool {
  @sweeps[Int(end)].expects_power() and not Line.is_fed(end)
}

fn Driver.address_at(self, end: End, depth: Depth) -> Address {
  require 1 <= depth <= @size

  if end == :a { depth } else { @size + 1 - depth }
}

fn Driver.depth_of(self, end: End, address: Address) -> Depth {
  require address <= @size

  if end == :a { address } else { @size + 1 - address }
}

// The rest is for the claims, and is never compiled.

pub spec fn Driver.is_powering(self, end: End) -> Bool { @sweeps[Int(end)].expects_power() }

pub spec fn Driver.high_since(self, address: Address) -> Size? { @detectors[address].high_since }

spec fn Driver.is_unknown_caller(self, address: Address) -> Bool {
  address > @size and @unknown.has(address)
}

spec fn Driver.has_sent_safe_levels(self) -> Bool {
  every Line.exchange(_, frame) returned _ {
    Request.from_frame(frame) is some(request)
      and request.call_level
        <= 65 + if request.to <= @size { @detectors[request.to].correction } else { 0 }
  }
}

spec fn Driver.has_listed_unknown_callers(self, earlier: Driver) -> Bool {
  every address: Address {
    @is_unknown_caller(address)
      == (earlier.is_unknown_caller(address) or (address > @size and answers_calling(address)))
  }
}

// Whether this step asked an address, and had a checked answer that came with its own call.
spec fn answers_calling(address: Address) -> Bool {
  any Line.exchange(_, frame) returned currents {
    Request.from_frame(frame)?.to == address
      and wire.reading_in(currents.pulses(), address) is not none
      and caller_of(frame, currents) == address
  }
}

// Nothing has changed but one room's record, and when the hushes are next reviewed.
spec fn Driver.has_only_changed_room(self, earlier: Driver, address: Address) -> Bool {
  identical(self, Driver { ..earlier, detectors: @detectors, hushes: @hushes })
    and @hushes.are_unchanged_from(earlier.hushes)
    and every other: Address {
      other == address or @detectors[other] == earlier.detectors[other]
    }
}

// One room has a new mode and time, and a notice if that ended a test that was waiting. Its dust
// period is over, and no alarm, correction or other room has changed.
spec fn Driver.has_changed_mode(
  self,
  earlier: Driver,
  address: Address,
  mode: Mode,
  slots: Int,
) -> Bool {
  before = earlier.status(address)
  after = @status(address)
  @has_only_changed_room(earlier, address)
    and after.slots_left == slots
    and after == Status {
      ..before,
      mode,
      slots_left: after.slots_left,
      is_smoke_held_back: after.is_smoke_held_back,
      has_missed_test: before.has_missed_test
        or (before.mode == :under_test(:waiting) and mode != before.mode),
    }
    and @detectors[address].has_only_changed_mode(earlier.detectors[address])
    and if mode != :in_service or before.mode != :in_service { @high_since(address) is none }
}

// A fire here would raise a new alarm, pass a test, or get an unknown caller listed.
spec fn Driver.needs_hearing(self, address: Address) -> Bool {
  if address > @size { return not @is_unknown_caller(address) }
  known = @detectors[address]
  if @slot < known.booking.ends {
    known.booking.mode == :under_test(:waiting)
  } else {
    not known.is_in_alarm
  }
}

spec fn Driver.has_changed_by_one_slot_at_most(self, earlier: Driver) -> Bool {
  (every address in 1..=@size {
    @detectors[address].has_changed_by_one_slot_at_most(
      earlier.detectors[address],
      @slot,
      @timing(),
    )
  })
    and every address: Address {
      if earlier.is_unknown_caller(address) { @is_unknown_caller(address) }
    }
}

spec fn Driver.has_kept_hushes(self, earlier: Driver) -> Bool {
  (every end: End {
    if earlier.hushes.latest[Int(end)] is not none { @hushes.latest[Int(end)] is not none }
  })
    and every address: Address {
      if earlier.hushes.hushed.has(address) { @hushes.hushed.has(address) }
    }
}

spec fn Driver.must_end_hushes(self) -> Bool {
  any address: Address { @hushes.hushed.has(address) and @needs_hearing(address) }
}

spec fn Driver.next_era(self) -> Int { (@hushes.era + Int(@must_end_hushes())) % 32_768 }

// The room had to be heard before this step, and still has no alarm or pass to show for it.
spec fn Driver.is_waiting_for_fire(self, earlier: Driver, address: Address) -> Bool {
  match earlier.status(address).mode {
    :in_service => not @status(address).is_in_alarm
    :under_test(:waiting) => @detectors[address].booking.mode != :under_test(:passed)
    :under_test(:passed) | :out_of_service => false
  }
}

// The stretch that's this many detectors from an end.
spec fn Driver.stretch_from(self, end: End, depth: Int) -> Int {
  if end == :a { depth } else { @size - depth }
}

// The last slot in which, by its record, this end heard across a stretch. It's 0 for never.
pub spec fn Driver.last_heard_across(self, end: End, stretch: Int) -> Int {
  @sweeps[Int(end)].last_heard_beyond(if end == :a { stretch } else { @size - stretch })
}

// An end stops at the short that it blames, unless it can't hear that far.
spec fn Driver.finding(self, end: End) -> Finding {
  sweep = @sweeps[Int(end)]
  if sweep.short is some(short) and not (sweep.reach is some(heard) and heard < short) {
    return :short_at(@stretch_from(end, short))
  }

  match sweep.reach {
    none => :searching
    some(reach) if reach == @size => :far_end_at(@stretch_from(end, reach))
    some(reach) => :silence_at(
      @stretch_from(end, reach),
      if sweep.short is some(short) { @stretch_from(end, short) } else { none },
    )
  }
}

// What's known of a detector only changes when it's asked and a checked answer comes from it, or
// when it's listened for during another's. No answer is dropped.
spec fn Driver.has_recorded_answers(self, earlier: Driver) -> Bool {
  (every address in 1..=@size {
    @detectors[address] == earlier.detectors[address]
      or any Line.exchange(_, frame) returned currents {
        Request.from_frame(frame)?.to == address
          and wire.reading_in(currents.pulses(), address) is some(reading)
          and @detectors[address].has_recorded(
            earlier.detectors[address],
            reading,
            @slot,
            @timing(),
          )
      }
      or any Line.exchange(_, frame) returned currents {
        Request.from_frame(frame) is some(request)
          and request.first_caller == address
          and wire.reading_in(currents.pulses(), request.to) is not none
          and @detectors[address].has_been_listened_for(
            earlier.detectors[address],
            caller_of(frame, currents) == address,
          )
      }
  })
    and every Line.exchange(_, frame) returned currents {
      Request.from_frame(frame) is some(request)
        and if request.to <= @size
            and wire.reading_in(currents.pulses(), request.to) is some(reading) {
              known = @detectors[request.to]
              before = earlier.detectors[request.to]
              known.has_recorded(before, reading, @slot, @timing())
                and known.has_judged_call(
                  before,
                  request,
                  reading,
                  request.caller_in(currents.pulses()),
                )
            }
    }
}

// A stretch is suspected when its end trips on powering it, and blamed if that happens again.
spec fn Driver.blames_only_after_trips(self, earlier: Driver, end: End) -> Bool {
  before = earlier.sweeps[Int(end)]
  after = @sweeps[Int(end)]
  (if after.suspect is some(depth) and before.suspect != depth {
    trips_on(end, @stretch_from(end, depth), is_at_terminal: depth == 0)
  })
    and if after.short is some(depth) and before.short != depth {
      before.suspect == depth
        and trips_on(end, @stretch_from(end, depth), is_at_terminal: depth == 0)
    }
}

// A step only forgets a short when the other end hears a detector across it.
spec fn Driver.forgets_only_when_crossed(self, earlier: Driver, end: End) -> Bool {
  if earlier.sweeps[Int(end)].short is some(depth) and @sweeps[Int(end)].short is none {
    hears_across(end.other(), @stretch_from(end, depth))
  }
}

spec fn Driver.has_heard_no_more_than(self, earlier: Driver, end: End) -> Bool {
  every stretch in 0..=@size {
    @last_heard_across(end, stretch) <= earlier.last_heard_across(end, stretch)
  }
}

spec fn Driver.records_only_real_crossings(self, earlier: Driver, end: End) -> Bool {
  every stretch in 0..=@size {
    @last_heard_across(end, stretch) <= earlier.last_heard_across(end, stretch)
      or hears_across(end, stretch)
  }
}

// Whether this end has just had a checked answer from beyond a stretch.
pub spec fn hears_across(end: End, stretch: Int) -> Bool {
  any Line.exchange(from, frame) returned currents {
    from == end
      and Request.from_frame(frame) is some(request)
      and wire.reading_in(currents.pulses(), request.to) is not none
      and if end == :a { request.to > stretch } else { request.to <= stretch }
  }
}

// Use `hears_across`, whose `end` is the one that hears. This is only kept so that other programs'
// claims still build and mean the same.
pub spec fn is_heard_across(end: End, stretch: Int) -> Bool { hears_across(end.other(), stretch) }

// Whether this step powered the stretch, and then found the end's breaker tripped.
spec fn trips_on(end: End, stretch: Int, is_at_terminal: Bool) -> Bool {
  (last Line.is_fed(end) returned false)
    and if is_at_terminal {
      (any Line.feed(fed) returned _ { fed == end })
        and after Line.feed(_) returned _ { Line.is_fed(end) called }
    } else {
      any Line.exchange(from, frame) returned _ {
        from == end
          and Request.from_frame(frame) is some(request)
          and request.closes_switch
          and stretch_beyond(end, request.to) == stretch
      }
    }
}

spec fn stretch_beyond(end: End, address: Int) -> Int {
  if end == :a { address } else { address - 1 }
}

// A request never keeps a new fire or a test from calling, and never powers a stretch that its end
// has blamed. One only goes beyond the count to a caller, and leaves its switch alone.
spec fn Driver.may_send(self, end: End, request: Request) -> Bool {
  (if request.to <= @size {
    request.call_level
      == 65 + @detectors[request.to].correction - Int(@detectors[request.to].is_falling)
  } else {
    @will_ask(end, request.to) and not request.closes_switch and request.call_level == 65
  })
    and (if @must_end_hushes() {
      request.hush is none
    } else {
      request.hush == @hushes.latest[Int(end)]
    })
    and request.era == @next_era()
    and (if request.hush is some(address) {
      @hushes.hushed.has(address) and not @needs_hearing(address)
    })
    and if request.closes_switch and @sweeps[Int(end)].short is some(depth) {
      stretch_beyond(end, request.to) != @stretch_from(end, depth)
    }
}

pub spec fn stays_on(end: End) -> Bool {
  every Line.is_fed(asked) returned is_fed { asked != end or is_fed }
}

pub spec fn caller_of(frame: u64, currents: Currents) -> Address? {
  if Request.from_frame(frame) is some(request) {
    request.caller_in(currents.pulses())
  } else {
    none
  }
}

// What a line does while a detector has a fire: the end that powers it stays on, and hears its call
// or one from any address that comes before it. It answers that end when asked, and any reading
// that comes from it is a fire.
pub spec fn line_shows_fire(end: End, address: Address, correction: Int) -> Bool {
  stays_on(end)
    and every Line.exchange(from, frame) returned currents {
      is_asked = Request.from_frame(frame)?.to == address
      is_calling = Request.from_frame(frame)?.first_caller is some(first)
        and caller_of(frame, currents) is some(heard)
        and wire.place_from(first, heard) <= wire.place_from(first, address)

      (from != end or is_calling) and match wire.reading_in(currents.pulses(), address) {
        some(reading) => reading >= 65 + correction
        none => not (from == end and is_asked)
      }
    }
}

// A caller is a slot nearer to being asked, or else one that was ahead of it has had its turn.
spec fn Driver.has_moved_up(self, earlier: Driver, end: End, address: Address) -> Bool {
  delay = @slots_until_asked(end, address) - earlier.slots_until_asked(end, address)
  (delay < 0 and @place(end, address) <= earlier.place(end, address))
    or (delay < 4
      and any Line.exchange(from, frame) returned currents {
        from == end
          and caller_of(frame, currents) is some(rival)
          and @place(end, address) < wire.place_from(rival, address) <= earlier.place(end, address)
      })
}

spec fn Driver.will_ask(self, end: End, address: Address) -> Bool {
  @call is some(call) and call.end == end and call.from == address
}

// How many addresses an end would hear before this one.
pub spec fn Driver.place(self, end: End, address: Address) -> Int {
  if @will_ask(end, address) { return 0 }
  wire.place_from(@first_callers[Int(end)], address)
}

// The most slots that can pass until a caller is asked for its reading, if no other is ahead of it.
pub spec fn Driver.slots_until_asked(self, end: End, address: Address) -> Int {
  if @will_ask(end, address) { return 1 }
  (if @call is none { 0 } else { 1 }) + (if @turn == end { 2 } else { 4 })
}
