// Terms for the promises about hushes and their eras.

part of smoke_loop

// A caller that's listed, whose fire is latched, or whose alarm is held back with no test waiting,
// is hushed.
spec fn Driver.has_hushed_unneeded_caller(self, earlier: Driver) -> Bool {
  if earlier.call is some(call) and not @needs_hearing(call.from) {
    @hushes.latest[Int(call.end)] == call.from
  }
}

// A step ends an era just when a detector that was hushed in it has to be heard. Until then, no
// hush is forgotten.
spec fn Driver.has_ended_era_only_if_due(self, earlier: Driver) -> Bool {
  @hushes.era == earlier.next_era() and (earlier.must_end_hushes() or @has_kept_hushes(earlier))
}

// A fire here would raise a new alarm, pass a test, or get an unknown caller listed.
spec fn Driver.needs_hearing(self, address: Address) -> Bool {
  if address > @size { return not @is_unknown_caller(address) }
  known = @detectors[address]
  if @slot < known.booking.ends {
    known.booking.mode == :under_test(:waiting)
  } else {
    not known.is_in_alarm
  }
}

// A detector that was hushed in this era has to be heard.
spec fn Driver.must_end_hushes(self) -> Bool {
  any address: Address { @hushes.hushed.has(address) and @needs_hearing(address) }
}

// The era that the next slot's request has to carry.
spec fn Driver.next_era(self) -> Int { (@hushes.era + Int(@must_end_hushes())) % 32_768 }

// Every address that was hushed still is, and an end that had a hush to repeat still has one.
spec fn Driver.has_kept_hushes(self, earlier: Driver) -> Bool {
  (every end: End {
    if earlier.hushes.latest[Int(end)] is not none { @hushes.latest[Int(end)] is not none }
  })
    and every address: Address {
      if earlier.hushes.hushed.has(address) { @hushes.hushed.has(address) }
    }
}
