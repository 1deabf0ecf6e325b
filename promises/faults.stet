// Terms for the promises about power, shorts and breaks.

part of smoke_loop

// Every trip that the line shows is remembered, and none is made up. An end is only taken to be off
// once the line has said so.
spec fn Driver.has_followed_power(self, earlier: Driver) -> Bool {
  @has_seen_trip == (earlier.has_seen_trip or not stays_on(:a) or not stays_on(:b))
    and every end: End {
      if earlier.is_powering(end) and stays_on(end) { @is_powering(end) }
    }
}

// The driver takes this end's power to be on.
pub spec fn Driver.is_powering(self, end: End) -> Bool { @sweeps[Int(end)].expects_power() }

// The line never said that this end was off.
pub spec fn stays_on(end: End) -> Bool {
  every Line.is_fed(asked) returned is_fed { asked != end or is_fed }
}

// Whether a frame tells its detector to power the next stretch.
spec fn closes_a_switch(frame: u64) -> Bool {
  Request.from_frame(frame) is some(request) and request.closes_switch
}

// An end's record of the cable only changes for a reason that the line has given.
spec fn Driver.has_judged_cable(self, earlier: Driver, end: End) -> Bool {
  @blames_only_after_trips(earlier, end)
    and @forgets_only_when_crossed(earlier, end)
    and @records_only_real_crossings(earlier, end)
}

// A stretch is suspected when its end trips on powering it, and blamed if that happens again.
spec fn Driver.blames_only_after_trips(self, earlier: Driver, end: End) -> Bool {
  before = earlier.sweeps[Int(end)]
  after = @sweeps[Int(end)]
  (if after.suspect is some(depth) and before.suspect != depth {
    trips_on(end, @stretch_from(end, depth), is_at_terminal: depth == 0)
  })
    and if after.short is some(depth) and before.short != depth {
      before.suspect == depth
        and trips_on(end, @stretch_from(end, depth), is_at_terminal: depth == 0)
    }
}

// A step only forgets a short when the other end hears a detector across it.
spec fn Driver.forgets_only_when_crossed(self, earlier: Driver, end: End) -> Bool {
  if earlier.sweeps[Int(end)].short is some(depth) and @sweeps[Int(end)].short is none {
    hears_across(end.other(), @stretch_from(end, depth))
  }
}

// Whether this step powered the stretch, and then found the end's breaker tripped.
spec fn trips_on(end: End, stretch: Int, is_at_terminal: Bool) -> Bool {
  (last Line.is_fed(end) returned false)
    and if is_at_terminal {
      (any Line.feed(fed) returned _ { fed == end })
        and after Line.feed(_) returned _ { Line.is_fed(end) called }
    } else {
      any Line.exchange(from, frame) returned _ {
        from == end
          and Request.from_frame(frame) is some(request)
          and request.closes_switch
          and stretch_beyond(end, request.to) == stretch
      }
    }
}

// An end is only taken to have heard across a stretch when it has had an answer from beyond it.
spec fn Driver.records_only_real_crossings(self, earlier: Driver, end: End) -> Bool {
  every stretch in 0..=@size {
    @last_heard_across(end, stretch) <= earlier.last_heard_across(end, stretch)
      or hears_across(end, stretch)
  }
}

// The cable is only called sound while answers keep coming across every stretch. proved.stet puts
// that together with the last rule.
spec fn Driver.is_only_sound_if_lately_crossed(self) -> Bool {
  every stretch in 0..=@size {
    if @cable_condition() is :sound | :tripped {
      @slot - max(@last_heard_across(:a, stretch), @last_heard_across(:b, stretch))
        <= 16 * (@size + 2)
    }
  }
}

// The last slot in which, by its record, this end heard across a stretch. It's 0 for never.
pub spec fn Driver.last_heard_across(self, end: End, stretch: Int) -> Int {
  @sweeps[Int(end)].last_heard_beyond(if end == :a { stretch } else { @size - stretch })
}

// Whether this end has just had a checked answer from beyond a stretch.
pub spec fn hears_across(end: End, stretch: Int) -> Bool {
  any Line.exchange(from, frame) returned currents {
    from == end
      and Request.from_frame(frame) is some(request)
      and wire.reading_in(currents.pulses(), request.to) is not none
      and if end == :a { request.to > stretch } else { request.to <= stretch }
  }
}

// Use `hears_across`, whose `end` is the one that hears. This is only kept so that other programs'
// claims still build and mean the same.
pub spec fn is_heard_across(end: End, stretch: Int) -> Bool { hears_across(end.other(), stretch) }

// An end stops at the short that it blames, unless it can't hear that far.
spec fn Driver.finding(self, end: End) -> Finding {
  sweep = @sweeps[Int(end)]
  if sweep.short is some(short) and not (sweep.reach is some(heard) and heard < short) {
    return :short_at(@stretch_from(end, short))
  }

  match sweep.reach {
    none => :searching
    some(reach) if reach == @size => :far_end_at(@stretch_from(end, reach))
    some(reach) => :silence_at(
      @stretch_from(end, reach),
      if sweep.short is some(short) { @stretch_from(end, short) } else { none },
    )
  }
}

// The stretch that's this many detectors from an end.
spec fn Driver.stretch_from(self, end: End, depth: Int) -> Int {
  if end == :a { depth } else { @size - depth }
}

// The stretch that an end powers by closing this detector's switch.
spec fn stretch_beyond(end: End, address: Int) -> Int {
  if end == :a { address } else { address - 1 }
}
