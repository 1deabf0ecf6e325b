// Terms for the promises about each room's record, and about unknown callers.

part of smoke_loop

// What's known of a detector only changes when it's asked and a checked answer comes from it, or
// when it's listened for during another's. No answer is dropped.
spec fn Driver.has_recorded_answers(self, earlier: Driver) -> Bool {
  (every address in 1..=@size {
    @detectors[address] == earlier.detectors[address]
      or any Line.exchange(_, frame) returned currents {
        Request.from_frame(frame)?.to == address
          and wire.reading_in(currents.pulses(), address) is some(reading)
          and @detectors[address].has_recorded(
            earlier.detectors[address],
            reading,
            @slot,
            @timing(),
          )
      }
      or any Line.exchange(_, frame) returned currents {
        Request.from_frame(frame) is some(request)
          and request.first_caller == address
          and wire.reading_in(currents.pulses(), request.to) is not none
          and @detectors[address].has_been_listened_for(
            earlier.detectors[address],
            caller_of(frame, currents) == address,
          )
      }
  })
    and every Line.exchange(_, frame) returned currents {
      Request.from_frame(frame) is some(request)
        and if request.to <= @size
            and wire.reading_in(currents.pulses(), request.to) is some(reading) {
              known = @detectors[request.to]
              before = earlier.detectors[request.to]
              known.has_recorded(before, reading, @slot, @timing())
                and known.has_judged_call(
                  before,
                  request,
                  reading,
                  request.caller_in(currents.pulses()),
                )
            }
    }
}

// Nothing has changed but one room's record, and when the hushes are next reviewed.
spec fn Driver.has_only_changed_room(self, earlier: Driver, address: Address) -> Bool {
  identical(self, Driver { ..earlier, detectors: @detectors, hushes: @hushes })
    and @hushes.are_unchanged_from(earlier.hushes)
    and every other: Address {
      other == address or @detectors[other] == earlier.detectors[other]
    }
}

// One room has a new mode and time, and a notice if that ended a test that was waiting. Its dust
// period is over, and no alarm, correction or other room has changed.
spec fn Driver.has_changed_mode(
  self,
  earlier: Driver,
  address: Address,
  mode: Mode,
  slots: Int,
) -> Bool {
  before = earlier.status(address)
  after = @status(address)
  @has_only_changed_room(earlier, address)
    and after.slots_left == slots
    and after == Status {
      ..before,
      mode,
      slots_left: after.slots_left,
      is_smoke_held_back: after.is_smoke_held_back,
      has_missed_test: before.has_missed_test
        or (before.mode == :under_test(:waiting) and mode != before.mode),
    }
    and @detectors[address].has_only_changed_mode(earlier.detectors[address])
    and if mode != :in_service or before.mode != :in_service { @high_since(address) is none }
}

// When a room's current dust period began.
pub spec fn Driver.high_since(self, address: Address) -> Size? { @detectors[address].high_since }

// An address beyond the count is listed just when a checked answer comes from it with its call.
spec fn Driver.has_listed_unknown_callers(self, earlier: Driver) -> Bool {
  every address: Address {
    @is_unknown_caller(address)
      == (earlier.is_unknown_caller(address) or (address > @size and answers_calling(address)))
  }
}

// Whether the crew is told of this address.
spec fn Driver.is_unknown_caller(self, address: Address) -> Bool {
  address > @size and @unknown.has(address)
}

// Whether this step asked an address, and had a checked answer that came with its own call.
spec fn answers_calling(address: Address) -> Bool {
  any Line.exchange(_, frame) returned currents {
    Request.from_frame(frame)?.to == address
      and wire.reading_in(currents.pulses(), address) is not none
      and caller_of(frame, currents) == address
  }
}
