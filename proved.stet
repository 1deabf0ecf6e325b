// Laws about several calls. This file is only here for its proofs, and can't be imported.

import ./cable { Fault, Finding }
import ./smoke_loop { Driver, Status, caller_of, hears_across, line_shows_fire }
import ./wire { Address, DetectorCount, End, Line, Request, Stretch }

// Whatever the driver is doing, and whatever the other end meets, a fire is latched in five slots,
// plus four for each other detector that calls. Those may call as they like, hushed or not, counted
// or not, and be in any mode. In a room that's under test for longer than that, the test is passed
// instead.
pub fn fire_is_latched_in_time(edit driver: Driver, end: End, address: Address, rivals: [Address]) {
  require address <= driver.size
  proved require driver.is_powering(end)

  spec correction = (old driver).status(address).correction
  spec first = (old driver).status(address)
  spec is_test = first.mode is :under_test(_) and first.slots_left > 5 + 4 * rivals.size
  claim if line_shows_fire(end, address, correction) and hears_only(end, address, rivals) {
    (if first.mode == :in_service { driver.status(address).is_in_alarm })
      and if is_test { driver.status(address).mode == :under_test(:passed) }
  }

  limit = 5 + 4 * rivals.size
  for passed in 0..limit {
    invariant if first.mode == :in_service { driver.status(address).mode == :in_service }
    invariant if is_test {
      driver.status(address).mode is :under_test(_)
        and driver.status(address).slots_left == first.slots_left - passed
    }

    // Until the fire is seen, it keeps its power and its level, and its turn comes within the
    // limit.
    invariant if line_shows_fire(end, address, correction)
        and hears_only(end, address, rivals)
        and is_unseen(first, driver.status(address), is_test) {
      driver.is_powering(end) and driver.status(address).correction == correction
    }

    invariant if line_shows_fire(end, address, correction)
        and hears_only(end, address, rivals)
        and is_unseen(first, driver.status(address), is_test) {
      driver.slots_until_asked(end, address)
          + 4 * count_ahead(rivals, address, driver.place(end, address))
        <= limit - passed
    }

    spec before = driver.place(end, address)
    spec wait = driver.slots_until_asked(end, address)
    spec was_unseen = is_unseen(first, driver.status(address), is_test)
    driver.step()
    spec after = driver.place(end, address)

    // A fire that has been seen stays so.
    prove if is_unseen(first, driver.status(address), is_test) { was_unseen }

    // One that hasn't is a slot nearer, or else has one rival fewer ahead of it.
    prove if line_shows_fire(end, address, correction)
        and hears_only(end, address, rivals)
        and is_unseen(first, driver.status(address), is_test) {
      (driver.slots_until_asked(end, address) < wait and after <= before)
        or (driver.slots_until_asked(end, address) < wait + 4
          and count_ahead(rivals, address, after) < count_ahead(rivals, address, before))
    }
  }
}

// The fire hasn't yet raised its alarm, or passed its test.
spec fn is_unseen(first: Status, now: Status, is_test: Bool) -> Bool {
  (first.mode == :in_service and not now.is_in_alarm)
    or (is_test and now.mode == :under_test(:waiting))
}

spec fn hears_only(end: End, address: Address, rivals: [Address]) -> Bool {
  every Line.exchange(from, frame) returned currents {
    if from == end and caller_of(frame, currents) is some(heard) {
      heard == address or rivals.has(heard)
    }
  }
}

// How many rivals come before an address that has this place in the order.
spec fn count_ahead(rivals: [Address], address: Address, place: Int) -> Int {
  rivals.count(rival => wire.place_from(rival, address) <= place)
}

// A correction gains one for each dust period at most, however the readings go.
pub fn dust_correction_only_creeps(edit driver: Driver, address: Address, slots: Size) {
  require address <= driver.size

  spec start = (old driver).slot
  spec first = (old driver).status(address).correction
  claim (driver.status(address).correction - first - 1) * driver.dust_period <= slots

  for passed in 0..slots {
    invariant driver.slot == start + passed and address <= driver.size
    invariant if driver.status(address).correction > first {
      start + (driver.status(address).correction - first - 1) * driver.dust_period
        <= (driver.high_since(address) else driver.slot)
        <= driver.slot
    }

    driver.step()
  }
}

// A correction can't grow for a whole dust period after any moment when its detector was
// unreachable, was in alarm, or had last read no more than the correction accounts for.
pub fn dust_period_starts_again(edit driver: Driver, address: Address, slots: Size) {
  require address <= driver.size and slots <= driver.dust_period
  proved require driver.status(address).contact == :unreachable
    or driver.status(address).is_in_alarm
    or driver.high_since(address) is none

  spec start = (old driver).slot
  spec first = (old driver).status(address).correction
  claim driver.status(address).correction <= first

  for passed in 0..slots {
    invariant driver.slot == start + passed and address <= driver.size

    // It hasn't grown so far, since any period that can still run out began after the start.
    invariant slots <= driver.dust_period and driver.status(address).correction <= first
    invariant if driver.high_since(address) is some(since) {
      since > start or driver.status(address).contact == :unreachable
    }

    driver.step()
  }
}

// A mode lasts for just the time that it has left, whatever the line does. No alarm starts or ends
// in that time, and the correction can't grow until a whole dust period after it.
pub fn a_mode_lasts_as_long_as_was_asked(edit driver: Driver, address: Address, slots: Size) {
  require address <= driver.size
  proved require driver.status(address).mode != :in_service

  spec start = (old driver).slot
  spec first = (old driver).status(address)
  claim (driver.status(address).mode == :in_service) == (slots >= first.slots_left)
  claim if slots <= first.slots_left { driver.status(address).is_in_alarm == first.is_in_alarm }
  claim if slots <= first.slots_left + driver.dust_period {
    driver.status(address).correction <= first.correction
  }

  for passed in 0..slots {
    // Each pass is one slot.
    invariant driver.slot == start + passed and address <= driver.size

    // So the time left counts down.
    invariant driver.status(address).slots_left == max(first.slots_left - passed, 0)

    // Until it's gone, no reading changes the alarm.
    invariant if passed <= first.slots_left {
      driver.status(address).is_in_alarm == first.is_in_alarm
    }

    invariant if driver.high_since(address) is some(since) { since > start + first.slots_left }

    // A period can only begin once the mode is over, so none has ended yet.
    invariant if passed <= first.slots_left + driver.dust_period {
      driver.status(address).correction <= first.correction
    }

    driver.step()
  }
}

// Nothing but a test that's waiting changes a room's notice. A pass clears it, and with no reading
// of a fire from that room, the test isn't passed, and leaves a notice when its time is up.
pub fn only_smoke_passes_a_test(edit driver: Driver, address: Address, slots: Size) {
  require address <= driver.size

  spec first = (old driver).status(address)
  claim has_fair_outcome(first, driver.status(address), has_shown_smoke(address))

  for _ in 0..slots { driver.step() }
}

spec fn has_fair_outcome(first: Status, last: Status, had_smoke: Bool) -> Bool {
  if first.mode != :under_test(:waiting) {
    return last.has_missed_test == first.has_missed_test
      and (last.mode == first.mode or last.mode == :in_service)
  }

  match last.mode {
    :under_test(:waiting) => last.has_missed_test == first.has_missed_test
    :under_test(:passed) => not last.has_missed_test and had_smoke
    :in_service => last.has_missed_test or had_smoke
    :out_of_service => false
  }
}

spec fn has_shown_smoke(address: Address) -> Bool {
  any Line.exchange(_, _) returned currents {
    wire.reading_in(currents.pulses(), address) is some(reading) and reading >= 65
  }
}

// Once no answer has crossed a stretch for more than 16 × (size + 2) slots, the cable isn't called
// sound, whatever else the line has done.
pub fn a_cut_is_never_called_sound(edit driver: Driver, stretch: Stretch, slots: Size) {
  require stretch <= driver.size

  spec start = (old driver).slot
  claim if is_cut(stretch) and slots > 16 * (driver.size + 2) {
    driver.cable_condition() is not :sound | :tripped
  }

  for passed in 0..slots {
    invariant driver.slot == start + passed and stretch <= driver.size
    invariant if is_cut(stretch) {
      driver.last_heard_across(:a, stretch) <= start
        and driver.last_heard_across(:b, stretch) <= start
        and if passed > 16 * (driver.size + 2) { driver.cable_condition() is not :sound | :tripped }
    }

    driver.step()
  }
}

spec fn is_cut(stretch: Stretch) -> Bool {
  not hears_across(:a, stretch) and not hears_across(:b, stretch)
}

// What an end finds when every detector works, and the nearest fault to it is on this stretch.
spec fn finding_at(stretch: Stretch, is_short: Bool, far_end: Stretch) -> Finding {
  if is_short { return :short_at(stretch) }
  if stretch == far_end { :far_end_at(stretch) } else { :silence_at(stretch, none) }
}

pub proof fn a_whole_ring_is_sound(size: DetectorCount) {
  claim cable.diagnose(:far_end_at(size), :far_end_at(0)) is :sound
}

pub proof fn one_fault_is_named_exactly(size: DetectorCount, stretch: Stretch, is_short: Bool) {
  require stretch <= size

  spec found = cable.diagnose(finding_at(stretch, is_short, size), finding_at(stretch, is_short, 0))
  claim found is :faulty([fault])
    and fault == Fault { stretch, kind: if is_short { :shorted } else { :broken } }
}

pub proof fn two_faults_are_both_named(
  size: DetectorCount,
  first: Stretch,
  is_first_short: Bool,
  last: Stretch,
  is_last_short: Bool,
) {
  require first < last <= size

  spec found =
    cable.diagnose(finding_at(first, is_first_short, size), finding_at(last, is_last_short, 0))
  claim found is :faulty([near, far])
    and near == (Fault { stretch: first, kind: if is_first_short { :shorted } else { :silent } })
    and far == Fault { stretch: last, kind: if is_last_short { :shorted } else { :silent } }

  spec faults = found.faults()
  prove faults.has(Fault { stretch: first, kind: if is_first_short { :shorted } else { :silent } })
  prove faults.has(Fault { stretch: last, kind: if is_last_short { :shorted } else { :silent } })
}

pub proof fn an_answer_and_a_call_are_both_read(request: Request, reading: u8, caller: Address) {
  spec pulses = wire.answer_pulses(request.to, reading) | request.call_pulses(caller)
  claim wire.reading_in(pulses, request.to) == reading and request.caller_in(pulses) == caller
}

pub proof fn the_earlier_of_two_calls_is_heard(request: Request, earlier: Address, later: Address) {
  require wire.place_from(request.first_caller, earlier)
    < wire.place_from(request.first_caller, later)

  claim request.caller_in(max(request.call_pulses(earlier), request.call_pulses(later))) == earlier
}

pub proof fn silence_is_no_answer(asked: Address) { claim wire.reading_in(0, asked) is none }

// On a silent line, one unbroken run of pulses is no answer, wherever it starts and ends.
pub proof fn a_burst_is_no_answer(asked: Address, start: Size, end: Size) {
  require start < end <= 32

  spec burst = u32((u64(1) << (32 - start)) - (u64(1) << (32 - end)))
  claim wire.reading_in(burst, asked) is none
}

// Noise in up to three windows can lose an answer, but can't change it.
pub proof fn light_noise_changes_no_reading(asked: Address, reading: u8, noise: u32) {
  require noise.count_ones() <= 3

  claim if wire.reading_in(wire.answer_pulses(asked, reading) ^ noise, asked) is some(heard) {
    heard == reading
  }
}

// Noise on a line where nobody answers takes three windows to pass for an answer, and more than
// three to pass for a fire.
pub proof fn light_noise_invents_no_fire(asked: Address, noise: u32) {
  require noise.count_ones() <= 3

  claim if wire.reading_in(noise, asked) is some(heard) { noise.count_ones() == 3 and heard < 65 }
}
