// Terms for the promises about requests, and about how soon a call is heard.

part of smoke_loop

// A request never keeps a new fire or a test from calling, and never powers a stretch that its end
// has blamed. One only goes beyond the count to a caller, and leaves its switch alone.
spec fn Driver.may_send(self, end: End, frame: u64) -> Bool {
  request = Request.from_frame(frame) else return false
  (if request.to <= @size {
    request.call_level
      == 65 + @detectors[request.to].correction - Int(@detectors[request.to].is_falling)
  } else {
    @will_ask(end, request.to) and not request.closes_switch and request.call_level == 65
  })
    and (if @must_end_hushes() {
      request.hush is none
    } else {
      request.hush == @hushes.latest[Int(end)]
    })
    and request.era == @next_era()
    and (if request.hush is some(address) {
      @hushes.hushed.has(address) and not @needs_hearing(address)
    })
    and if request.closes_switch and @sweeps[Int(end)].short is some(depth) {
      stretch_beyond(end, request.to) != @stretch_from(end, depth)
    }
}

// No detector is left holding a level that would keep a fire from calling. The level that's sent
// still suits the correction afterwards, and one only falls when a request has got through.
spec fn Driver.has_sent_safe_levels(self) -> Bool {
  every Line.exchange(_, frame) returned _ {
    Request.from_frame(frame) is some(request)
      and request.call_level
        <= 65 + if request.to <= @size { @detectors[request.to].correction } else { 0 }
  }
}

// A caller that's heard in a turn is asked in the next slot.
spec fn Driver.has_followed_up_calls(self, earlier: Driver) -> Bool {
  if earlier.call is some(call) {
    any Line.exchange(end, frame) returned _ {
      end == call.end and Request.from_frame(frame)?.to == call.from
    }
  } else {
    every Line.exchange(end, frame) returned currents {
      if caller_of(frame, currents) is some(from) { @will_ask(end, from) }
    }
  }
}

// Whose call was heard in an exchange.
pub spec fn caller_of(frame: u64, currents: Currents) -> Address? {
  if Request.from_frame(frame) is some(request) {
    request.caller_in(currents.pulses())
  } else {
    none
  }
}

// The next slot is kept for this caller.
spec fn Driver.will_ask(self, end: End, address: Address) -> Bool {
  @call is some(call) and call.end == end and call.from == address
}

// A fire on the line gets a slot nearer to being latched, or to passing its test. proved.stet adds
// those up.
spec fn Driver.has_brought_fires_nearer(self, earlier: Driver) -> Bool {
  every end: End {
    every address in 1..=@size {
      if earlier.is_powering(end)
          and line_shows_fire(end, address, earlier.status(address).correction) {
        not @is_waiting_for_fire(earlier, address)
          or (@is_powering(end)
            and @status(address).correction == earlier.status(address).correction
            and @has_moved_up(earlier, end, address))
      }
    }
  }
}

// What a line does while a detector has a fire: the end that powers it stays on, and hears its call
// or one from any address that comes before it. It answers that end when asked, and any reading
// that comes from it is a fire.
pub spec fn line_shows_fire(end: End, address: Address, correction: Int) -> Bool {
  stays_on(end)
    and every Line.exchange(from, frame) returned currents {
      is_asked = Request.from_frame(frame)?.to == address
      is_calling = Request.from_frame(frame)?.first_caller is some(first)
        and caller_of(frame, currents) is some(heard)
        and wire.place_from(first, heard) <= wire.place_from(first, address)

      (from != end or is_calling) and match wire.reading_in(currents.pulses(), address) {
        some(reading) => reading >= 65 + correction
        none => not (from == end and is_asked)
      }
    }
}

// The room had to be heard before this step, and still has no alarm or pass to show for it.
spec fn Driver.is_waiting_for_fire(self, earlier: Driver, address: Address) -> Bool {
  match earlier.status(address).mode {
    :in_service => not @status(address).is_in_alarm
    :under_test(:waiting) => @detectors[address].booking.mode != :under_test(:passed)
    :under_test(:passed) | :out_of_service => false
  }
}

// A caller is a slot nearer to being asked, or else one that was ahead of it has had its turn.
spec fn Driver.has_moved_up(self, earlier: Driver, end: End, address: Address) -> Bool {
  delay = @slots_until_asked(end, address) - earlier.slots_until_asked(end, address)
  (delay < 0 and @place(end, address) <= earlier.place(end, address))
    or (delay < 4
      and any Line.exchange(from, frame) returned currents {
        from == end
          and caller_of(frame, currents) is some(rival)
          and @place(end, address) < wire.place_from(rival, address) <= earlier.place(end, address)
      })
}

// How many addresses an end would hear before this one.
pub spec fn Driver.place(self, end: End, address: Address) -> Int {
  if @will_ask(end, address) { return 0 }
  wire.place_from(@first_callers[Int(end)], address)
}

// The most slots that can pass until a caller is asked for its reading, if no other is ahead of it.
pub spec fn Driver.slots_until_asked(self, end: End, address: Address) -> Int {
  if @will_ask(end, address) { return 1 }
  (if @call is none { 0 } else { 1 }) + (if @turn == end { 2 } else { 4 })
}
