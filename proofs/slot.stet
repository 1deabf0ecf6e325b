// Terms that only keep the proofs about `step` and its helpers short. Change them as a proof needs.

part of smoke_loop

// What every helper that sends a request does for the rooms, the unknown callers and the hushes.
spec fn Driver.has_kept_records(self, earlier: Driver) -> Bool {
  @has_recorded_answers(earlier)
    and @has_listed_unknown_callers(earlier)
    and @has_changed_by_one_slot_at_most(earlier)
    and @has_sent_safe_levels()
    and @has_kept_hushes(earlier)
    and @hushes.are_reviewed_in_time(@detectors, @size, @slot)
}

// No room has changed by more than one slot can do to it, and no unknown caller has been dropped.
spec fn Driver.has_changed_by_one_slot_at_most(self, earlier: Driver) -> Bool {
  (every address in 1..=@size {
    @detectors[address].has_changed_by_one_slot_at_most(
      earlier.detectors[address],
      @slot,
      @timing(),
    )
  })
    and every address: Address {
      if earlier.is_unknown_caller(address) { @is_unknown_caller(address) }
    }
}

// This end's power and blame haven't changed, and it has heard no further. The line can only take
// things away: a trip ends its power and its suspicion, and an answer across its short ends that.
spec fn Driver.has_left_end_alone(self, earlier: Driver, end: End) -> Bool {
  before = earlier.sweeps[Int(end)]
  after = @sweeps[Int(end)]
  (if stays_on(end) {
    @is_powering(end) == earlier.is_powering(end) and after.suspect == before.suspect
  })
    and after.blames_no_more_than(before)
    and @forgets_only_when_crossed(earlier, end)
    and @has_heard_no_more_than(earlier, end)
}

// This end's record has no later crossing of any stretch.
spec fn Driver.has_heard_no_more_than(self, earlier: Driver, end: End) -> Bool {
  every stretch in 0..=@size {
    @last_heard_across(end, stretch) <= earlier.last_heard_across(end, stretch)
  }
}

// Any request came from this end, in its order of callers. Whoever was heard is asked next, and
// goes to the back of that order. The other end's order is as it was.
spec fn Driver.has_queued_caller(self, earlier: Driver, end: End) -> Bool {
  @first_callers[Int(end.other())] == earlier.first_callers[Int(end.other())]
    and every Line.exchange(from, frame) returned currents {
      from == end
        and Request.from_frame(frame)?.first_caller == earlier.first_callers[Int(end)]
        and if caller_of(frame, currents) is some(heard) {
          @will_ask(end, heard)
            and wire.place_from(@first_callers[Int(end)], heard) == wire.max_detectors - 1
        }
    }
}

// Any reading of a fire would have ended the wait, so a room that's still waiting gave none.
spec fn Driver.has_not_read_waiting_fires(self, earlier: Driver) -> Bool {
  every end: End {
    every address in 1..=@size {
      if line_shows_fire(end, address, earlier.detectors[address].correction)
          and @is_waiting_for_fire(earlier, address) {
        @detectors[address].correction == earlier.detectors[address].correction
          and not earlier.will_ask(end, address)
      }
    }
  }
}

// Just one request was sent, and it was this one.
spec fn asks_once(end: End, address: Address, closes_switch: Bool) -> Bool {
  Line.exchange.calls.size <= 1
    and (Line.exchange returned _)
    and every Line.exchange(from, frame) returned _ {
      from == end
        and Request.from_frame(frame) is some(request)
        and request.to == address
        and request.closes_switch == closes_switch
    }
}

// This end had a checked answer from a detector, which crossed every stretch between the two.
spec fn Driver.hears_as_far_as(self, end: End, address: Address) -> Bool {
  (any Line.exchange(from, frame) returned currents {
    from == end
      and Request.from_frame(frame)?.to == address
      and wire.reading_in(currents.pulses(), address) is not none
  })
    and every stretch in 0..=@size {
      if (stretch < address) == (end == :a) { hears_across(end, stretch) }
    }
}

// This is what came back from asking an address, with this caller first in the order.
spec fn Reply.is_reply_to(self, address: Address, first_caller: Address) -> Bool {
  every Line.exchange(_, frame) returned currents {
    Request.from_frame(frame)?.first_caller == first_caller
      and @caller == caller_of(frame, currents)
      and @has_answered == (wire.reading_in(currents.pulses(), address) is not none)
  }
}
