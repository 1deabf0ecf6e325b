// The work of one slot, which `Driver.step` starts.
//
// No claim here is a promise to users. Each repeats what `step` needs of a helper, so that no proof
// has to search the helper's code. An importer has no saved proofs, and would give up on a search
// that long. The terms that only these claims use are in proofs/slot.stet.

part of smoke_loop

// A detector that has called for attention, and the end that heard it. If another one answered that
// poll, any call of its own was drowned out.
type Call { end: End, from: Address, drowned: Address? }

// What came back from one request: whether its detector gave a checked answer, and who was calling.
type Reply { has_answered: Bool, caller: Address? }

fn Driver.start_slot(edit self) {
  claim @slot == old @slot + 1 and @hushes.next_review >= @slot
  claim @hushes.era == (old self).next_era()
  claim if (old self).must_end_hushes() {
    @hushes.latest[0] is none and @hushes.latest[1] is none
  } else {
    @hushes.are_unchanged_from(old @hushes)
  }

  if @hushes.is_review_due(@slot) { @hushes.review(@detectors, @size, @slot) }
  @slot += 1
}

fn Driver.check_breakers(edit self) {
  claim @has_followed_power(old self)
  claim @has_left_end_alone(old self, :a) and @has_left_end_alone(old self, :b)
  claim if @is_powering(:a) { last Line.is_fed(:a) returned true }
  claim if @is_powering(:b) { last Line.is_fed(:b) returned true }

  @check_breaker(:a)
  @check_breaker(:b)
}

fn Driver.check_breaker(edit self, end: End) {
  if @has_tripped(end) {
    @sweeps[Int(end)].record_trip()
    @has_seen_trip = true
  }
}

// Makes the next move of one end's sweep, and records how it went.
fn Driver.take_turn(edit self) {
  claim @has_kept_records(old self) and @has_followed_power(old self)
  claim @has_judged_cable(old self, :a) and @has_judged_cable(old self, :b)
  claim @has_queued_caller(old self, old @turn)
  claim @turn != old @turn and Line.feed.calls.size + Line.exchange.calls.size <= 1
  claim if (old self).is_powering(old @turn) {
    any Line.exchange(from, _) returned _ { from == old @turn }
  }

  end = @turn
  @turn = end.other()
  has_succeeded = match @sweeps[Int(end)].next_move() {
    :rest => return
    :feed => {
      Line.feed(end)
      true
    }
    :ask_and_close(depth) => @poll(end, @address_at(end, depth), closes_switch: true)
    :ask(depth) => @poll(end, @address_at(end, depth), closes_switch: false)
  }

  has_other_tripped = @has_tripped(end.other())
  is_fed = Line.is_fed(end)
  if has_other_tripped or not is_fed { @has_seen_trip = true }

  edit sweep = @sweeps[Int(end)]
  if not is_fed {
    // If both ends tripped then they were joined, and the short could be anywhere.
    if has_other_tripped { sweep.record_trip() } else { sweep.record_trip_on_move() }
  } else if has_succeeded {
    sweep.record_success(@slot)
  } else {
    sweep.record_silence()
  }

  // The record has only moved on for the stretches that an answer has crossed.
  prove every stretch in 0..=@size {
    @last_heard_across(end, stretch) <= (old self).last_heard_across(end, stretch)
      or (has_succeeded and @stretch_from(end, stretch) < (old @sweeps)[Int(end)].next)
  }

  // The other end hasn't moved.
  prove @has_heard_no_more_than(old self, end.other())
}

// Makes a routine poll and listens for a call. Returns whether the detector answered.
fn Driver.poll(edit self, end: End, address: Address, closes_switch: Bool) -> Bool {
  require address <= @size

  claim @has_kept_records(old self) and @has_queued_caller(old self, end)
  claim @sweeps[Int(end)] == (old @sweeps)[Int(end)] and @has_left_end_alone(old self, end.other())
  claim asks_once(end, address, closes_switch)
  claim if result { @hears_as_far_as(end, address) }

  reply = @ask(end, address, closes_switch, @first_callers[Int(end)])
  if reply.caller is some(from) {
    @first_callers[Int(end)] = if from > 1 { from - 1 } else { wire.max_detectors }
    @call = Call {
      end,
      from,
      drowned: if reply.has_answered and address != from { address } else { none },
    }

    // One that can be hushed already is still asked, to see whether it obeys.
    @hush_if_unneeded(end, from)
  }

  reply.has_answered
}

// Asks a caller for its reading, in the slot after its call was heard.
fn Driver.answer_call(edit self, call: Call) {
  claim @has_kept_records(old self) and asks_once(call.end, call.from, closes_switch: false)
  claim @has_left_end_alone(old self, :a) and @has_left_end_alone(old self, :b)
  claim if not @needs_hearing(call.from) { @hushes.latest[Int(call.end)] == call.from }

  // A stuck caller can drown out every poll of a detector that has been mended. There's no need to
  // hear one again that's listed as stuck or unknown, so its slot listens for the other.
  is_listed = if call.from > @size {
    @unknown.has(call.from)
  } else {
    @detectors[call.from].is_stuck_calling()
  }

  first_caller = if is_listed { call.drowned else call.from } else { call.from }

  reply = @ask(call.end, call.from, closes_switch: false, first_caller: first_caller)
  if first_caller != call.from and reply.has_answered {
    @detectors[first_caller].record_listening(is_heard: reply.caller == first_caller)
  }

  // A caller isn't hushed until its fire is latched or its test is passed, so it calls again if its
  // answer is lost.
  @hush_if_unneeded(call.end, call.from)
}

// Asks a detector for its reading, and records it if it comes.
fn Driver.ask(
  edit self,
  end: End,
  address: Address,
  closes_switch: Bool,
  first_caller: Address,
) -> Reply {
  claim @has_kept_records(old self) and asks_once(end, address, closes_switch)
  claim @has_left_end_alone(old self, :a) and @has_left_end_alone(old self, :b)
  claim result.is_reply_to(address, first_caller) and @hushes == old @hushes
  claim every other: Address {
    other == address or @detectors[other] == (old @detectors)[other]
  }

  is_room = address <= @size
  request = Request {
    to: address,
    closes_switch,
    call_level: if is_room { @detectors[address].call_level() } else { detector.clean_alarm_level },
    hush: @hushes.latest[Int(end)],
    era: @hushes.era,
    first_caller,
  }

  pulses = Line.exchange(end, request.frame()).pulses()
  caller = request.caller_in(pulses)
  reading = wire.reading_in(pulses, address) else return Reply { has_answered: false, caller }
  if is_room {
    @detectors[address].record_reading(reading, @slot, @timing())
    @detectors[address].record_caller(request, reading, caller)
    @sweeps[Int(end.other())].record_heard_from_far_side(@depth_of(end.other(), address))
  } else if caller == address {
    // It's in no room, so its reading isn't judged.
    @unknown.add(address)
  }

  Reply { has_answered: true, caller }
}

// An address beyond the count has nothing more to tell once it's listed.
fn Driver.hush_if_unneeded(edit self, end: End, address: Address) {
  claim @has_kept_hushes(old self) and @hushes.are_reviewed_in_time(@detectors, @size, @slot)
  claim if not @needs_hearing(address) { @hushes.latest[Int(end)] == address }

  is_unneeded = if address > @size {
    @unknown.has(address)
  } else {
    hushes.can_be_hushed(@detectors[address], @slot)
  }

  if is_unneeded { @hushes.add(end, address) }
}

fn Driver.forget_stale_reaches(edit self) {
  claim @has_left_end_alone(old self, :a) and @has_left_end_alone(old self, :b)
  claim @is_only_sound_if_lately_crossed()

  for end in End.all {
    @sweeps[Int(end)].forget_stale_reach(@slot, @silence_limit())
  }
}

fn Driver.has_tripped(self, end: End) -> Bool {
  @sweeps[Int(end)].expects_power() and not Line.is_fed(end)
}

fn Driver.address_at(self, end: End, depth: Depth) -> Address {
  require 1 <= depth <= @size

  if end == :a { depth } else { @size + 1 - depth }
}

fn Driver.depth_of(self, end: End, address: Address) -> Depth {
  require address <= @size

  if end == :a { address } else { @size + 1 - address }
}
