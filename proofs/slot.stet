// Terms that only keep the proofs of `step` and its helpers short. Change them as a proof needs.

part of smoke_loop

spec fn Driver.has_heard_no_more_than(self, earlier: Driver, end: End) -> Bool {
  every stretch in 0..=@size {
    @last_heard_across(end, stretch) <= earlier.last_heard_across(end, stretch)
  }
}
