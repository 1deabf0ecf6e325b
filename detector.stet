// What the driver knows about one room's detector, and how it judges that detector's readings.
//
// Dust and smoke both raise a reading, and only their speed tells them apart. So the correction for
// dust creeps up, comes down quickly, and has a cap that even the slowest fire gets past.

must not panic

import ./mode { Booking, Mode, ModeSlots }
import ./wire { Address, Request }

// What a clean detector reads in clean air.
pub const clean_reading = 25

// A fire is this much above a clean reading and the correction.
pub const alarm_smoke = 40

// The lowest reading that's a fire at a detector with no correction.
pub const clean_alarm_level: u8 = clean_reading + alarm_smoke

pub const correction_cap = 20

// A service notice lasts until the correction is down to this, so that it doesn't flicker.
const serviced_correction = correction_cap / 2

// A call has no check, so it takes this many false ones in a row to blame the detector.
const false_calls_when_stuck = 3

type FalseCalls = Int where 0 <= it <= false_calls_when_stuck

pub type Correction = Int where 0 <= it <= correction_cap

// How many slots it takes for a correction to grow by one.
pub type DustPeriod = Int where it >= 1

// Both are in slots. Readings that are further apart than the silence limit say nothing about the
// time between them.
pub data Timing { dust_period: DustPeriod, silence_limit: Size }

pub type Detector {
  pub readonly last_answer_slot: Size? = none,
  pub readonly is_in_alarm: Bool = false,
  // Its last reading was at a fire's level, whether or not that raised an alarm.
  pub readonly has_smoke: Bool = false,
  // Its last reading was taken while it was out of service or under test.
  pub readonly was_read_in_mode: Bool = false,
  pub readonly correction: Correction = 0,
  pub readonly needs_service: Bool = false,
  // When the current dust period began. The reading in that slot, and every one since, has been
  // higher than the correction accounts for, with no silence between them.
  pub readonly high_since: Size? = none,
  // Its last reading was lower than the correction accounts for, so the next may bring that down.
  pub readonly is_falling: Bool = false,
  // How many answers came with a call that the request had ruled out, since it was last quiet.
  pub readonly false_calls: FalseCalls = 0,
  // It wasn't heard when it was last listened for, and hasn't made a false call since.
  pub readonly was_missed: Bool = false,
  pub readonly booking: Booking = Booking.new(),
}
  claim if @is_in_alarm { @high_since is none }
  claim if @correction == correction_cap { @needs_service }

// Each room's record, by address. The first is unused, and so are any beyond the driver's count.
pub type Rooms = [Detector; wire.max_detectors + 1]

pub fn Detector.new() -> Detector { Detector {} }

// The lowest reading that's a fire.
pub fn Detector.alarm_level(self) -> u8 { clean_alarm_level + u8(@correction) }

// The reading at which the detector is told to call. This comes down one poll before the correction
// does, or a fire at the new alarm level would have to wait for a routine poll.
pub fn Detector.call_level(self) -> u8 { @alarm_level() - u8(Int(@is_falling)) }

pub fn Detector.is_answering(self, slot: Size, timing: Timing) -> Bool {
  @last_answer_slot is some(last) and slot - last <= timing.silence_limit
}

pub fn Detector.record_reading(edit self, reading: u8, slot: Size, timing: Timing) {
  claim @has_recorded(old self, reading, slot, timing)

  // No amount of dust hides a fire in a room that's in service.
  claim if reading >= 85 and slot > @booking.ends { @is_in_alarm }

  // This slot hasn't finished, so a mode that ends with it still covers the reading.
  slots_run = slot - 1
  is_in_service = @booking.is_over(slots_run)
  if not @is_answering(slot, timing) { @high_since = none }
  @last_answer_slot = slot
  @has_smoke = reading >= @alarm_level()
  @was_read_in_mode = not is_in_service
  if @has_smoke { @booking.record_smoke(slots_run) }
  if @has_smoke and is_in_service {
    @high_since = none
    @is_in_alarm = true
  }

  @track_dust(reading, slot, timing.dust_period, is_in_service)
}

// Takes note of who was calling as this detector answered a request.
pub fn Detector.record_caller(edit self, request: Request, reading: u8, caller: Address?) {
  claim self == Detector { ..old self, false_calls: @false_calls, was_missed: @was_missed }
  claim @has_judged_call(old self, request, reading, caller)

  may_call = reading >= request.call_level and request.hush != request.to
  may_be_calling = caller is some(heard)
    and wire.place_from(request.first_caller, heard)
      <= wire.place_from(request.first_caller, request.to)

  if caller == request.to and not may_call {
    if not @is_stuck_calling() { @false_calls += 1 }
    @was_missed = false
  } else if not may_be_calling {
    // An earlier caller would have drowned this one out, so that counts neither way.
    @false_calls = 0
  }
}

// Takes note of a slot in which another detector answered, but this one's call would have won. It
// may just have been cut off from that end, so it's only taken to be quiet if it's missed twice.
pub fn Detector.record_listening(edit self, is_heard: Bool) {
  claim @has_been_listened_for(old self, is_heard)

  if @was_missed and not is_heard { @false_calls = 0 }
  @was_missed = not is_heard
}

pub fn Detector.is_stuck_calling(self) -> Bool { @false_calls == false_calls_when_stuck }

pub fn Detector.reset_alarm(edit self) {
  claim @is_reset_of(old self)

  @is_in_alarm = false
}

pub fn Detector.start_mode(edit self, mode: Mode, slots: ModeSlots, slot: Size) {
  proved require mode is :out_of_service | :under_test(:waiting)

  @booking.start(mode, slots, slot)
  @high_since = none
}

pub fn Detector.end_mode(edit self, slot: Size) { @booking.end(slot) }

fn Detector.track_dust(
  edit self,
  reading: u8,
  slot: Size,
  dust_period: DustPeriod,
  is_in_service: Bool,
) {
  excess = Int(reading) - clean_reading - @correction
  if excess <= 0 or @is_in_alarm or not is_in_service {
    @high_since = none

    // Even a fall is one step at a time, so that one stray reading can't undo days of tracking.
    if excess < 0 and @is_falling and @correction > 0 { @correction -= 1 }
  } else if @high_since is some(start) {
    if slot - start >= dust_period and @correction < correction_cap {
      @correction += 1
      @high_since = if excess > 1 { slot } else { none }
    }
  } else {
    @high_since = slot
  }

  @is_falling = @correction > 0 and reading < clean_reading + @correction
  if @correction == correction_cap { @needs_service = true }
  if @correction <= serviced_correction { @needs_service = false }
}

// What a reading does to a detector's record. The levels are written out, as README.md has them.
pub spec fn Detector.has_recorded(
  self,
  before: Detector,
  reading: u8,
  slot: Int,
  timing: Timing,
) -> Bool {
  @last_answer_slot == slot
    and @has_smoke == (reading >= 65 + before.correction)
    and @was_read_in_mode == before.is_held_in(slot)
    and @is_in_alarm == (before.is_in_alarm or (@has_smoke and not before.is_held_in(slot)))
    and @has_followed_test(before, slot)
    and @correction <= 20
    and @has_followed_dust(before, reading, slot, timing)
    and @is_falling == (@correction > 0 and reading < 25 + @correction)
    and @needs_service == (@correction == 20 or (before.needs_service and @correction > 10))
}

// Whether it's out of service or under test during the slot with this number. The first is 1.
spec fn Detector.is_held_in(self, slot: Int) -> Bool { slot <= @booking.ends }

// A fire's reading passes the test that it's taken in, and clears any notice.
spec fn Detector.has_followed_test(self, before: Detector, slot: Int) -> Bool {
  if @has_smoke and before.is_held_in(slot) and before.booking.mode is :under_test(_) {
    @booking.mode == :under_test(:passed)
      and @booking.ends == before.booking.ends
      and not @booking.had_missed_test
  } else {
    @booking == before.booking
  }
}

// A correction grows by one when a whole dust period of higher readings ends, and then a new period
// starts. An alarm, a mode, a silence or any other reading ends a period early.
pub spec fn Detector.has_followed_dust(
  self,
  before: Detector,
  reading: u8,
  slot: Int,
  timing: Timing,
) -> Bool {
  is_high = reading > 25 + before.correction and not @is_in_alarm and not before.is_held_in(slot)
  follows_on = before.last_answer_slot is some(last) and slot - last <= timing.silence_limit
  start = if follows_on { before.high_since else slot } else { slot }
  if not is_high {
    falls = reading < 25 + before.correction and before.is_falling and before.correction > 0
    @high_since is none and @correction == before.correction - (if falls { 1 } else { 0 })
  } else if slot - start >= timing.dust_period and before.correction < 20 {
    @correction == before.correction + 1
      and if reading > 25 + @correction { @high_since == slot } else { @high_since is none }
  } else {
    @correction == before.correction and @high_since == start
  }
}

// The most that one slot can do to a record, whether or not a reading came in it. This names no
// reading, so a proof about many slots needn't search the line's calls for one.
pub spec fn Detector.has_changed_by_one_slot_at_most(
  self,
  before: Detector,
  slot: Int,
  timing: Timing,
) -> Bool {
  follows_on = before.last_answer_slot is some(last) and slot - last <= timing.silence_limit
  @booking.ends == before.booking.ends
    and (@is_in_alarm == before.is_in_alarm or (@is_in_alarm and not before.is_held_in(slot)))
    and (if @correction > before.correction {
      @correction == before.correction + 1
        and follows_on
        and slot - (before.high_since else slot) >= timing.dust_period
        and (@high_since else slot) == slot
    })
    and if @high_since is some(since) {
      (since == slot and not before.is_held_in(slot))
        or (before.high_since == since
          and (follows_on or @last_answer_slot == before.last_answer_slot))
    }
}

// A detector is stuck after three false calls, and until it's plainly not calling.
pub spec fn Detector.has_judged_call(
  self,
  before: Detector,
  request: Request,
  reading: u8,
  caller: Address?,
) -> Bool {
  if caller == request.to and (reading < request.call_level or request.hush == request.to) {
    @false_calls == min(before.false_calls + 1, 3) and not @was_missed
  } else {
    is_covered =
      caller is some(heard) and request.call_pulses(heard) >= request.call_pulses(request.to)
    @was_missed == before.was_missed
      and @false_calls == if is_covered { before.false_calls } else { 0 }
  }
}

pub spec fn Detector.has_been_listened_for(self, before: Detector, is_heard: Bool) -> Bool {
  false_calls = if before.was_missed and not is_heard { 0 } else { before.false_calls }
  self == Detector { ..before, false_calls, was_missed: not is_heard }
}

pub spec fn Detector.is_reset_of(self, before: Detector) -> Bool {
  self == Detector { ..before, is_in_alarm: false }
}

pub spec fn Detector.has_only_changed_mode(self, before: Detector) -> Bool {
  self == Detector { ..before, booking: @booking, high_since: @high_since }
}
