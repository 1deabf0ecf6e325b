// Terms for the promises about hushes and their eras.

part of smoke_loop

// A fire here would raise a new alarm, pass a test, or get an unknown caller listed.
spec fn Driver.needs_hearing(self, address: Address) -> Bool {
  if address > @size { return not @is_unknown_caller(address) }
  known = @detectors[address]
  if @slot < known.booking.ends {
    known.booking.mode == :under_test(:waiting)
  } else {
    not known.is_in_alarm
  }
}

spec fn Driver.must_end_hushes(self) -> Bool {
  any address: Address { @hushes.hushed.has(address) and @needs_hearing(address) }
}

spec fn Driver.next_era(self) -> Int { (@hushes.era + Int(@must_end_hushes())) % 32_768 }

spec fn Driver.has_kept_hushes(self, earlier: Driver) -> Bool {
  (every end: End {
    if earlier.hushes.latest[Int(end)] is not none { @hushes.latest[Int(end)] is not none }
  })
    and every address: Address {
      if earlier.hushes.hushed.has(address) { @hushes.hushed.has(address) }
    }
}
