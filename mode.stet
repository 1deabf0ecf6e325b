// Whether one room is in service, and when it comes back if it isn't.
//
// The mode is worked out from the driver's clock, so nothing has to happen for a room to come back.

must not panic

// A day, with the usual slot of 10 ms.
pub const max_mode_slots = 8_640_000

pub type ModeSlots = Int where 1 <= it <= max_mode_slots

pub type Outcome = waiting | passed
pub type Mode = in_service | out_of_service | under_test(Outcome)

// The mode that was last asked for, which may be over. In each method, `now` is how many slots have
// run.
pub type Booking {
  pub readonly mode: Mode = :in_service,
  // The mode is over once this many slots have run.
  pub readonly ends: Int = 0,
  // A test before this mode ended without a pass, and there's been no pass since.
  pub readonly had_missed_test: Bool = false,
} where ends >= 0
  claim if @mode == :in_service { @ends == 0 }
  claim if @mode == :under_test(:passed) { not @had_missed_test }

pub fn Booking.new() -> Booking { Booking {} }

pub fn Booking.is_over(self, now: Int) -> Bool { now >= @ends }

pub fn Booking.mode_at(self, now: Int) -> Mode {
  if @is_over(now) { :in_service } else { @mode }
}

pub fn Booking.slots_left(self, now: Size) -> Int { max(@ends - now, 0) }

// Whether a test has ended without a pass, and there's been no pass since.
pub fn Booking.has_missed_test(self, now: Size) -> Bool {
  @had_missed_test or (@mode == :under_test(:waiting) and @is_over(now))
}

// A test that's running is only given the new time. Any other mode ends here.
pub fn Booking.start(edit self, mode: Mode, slots: ModeSlots, now: Size) {
  proved require mode is :out_of_service | :under_test(:waiting)

  is_same_test = mode is :under_test(_) and @mode_at(now) is :under_test(_)
  if not is_same_test {
    if @mode == :under_test(:waiting) { @had_missed_test = true }
    @mode = mode
  }

  @ends = now + slots
}

pub fn Booking.end(edit self, now: Size) { @ends = min(@ends, now) }

// Takes note of a reading that would be a fire.
pub fn Booking.record_smoke(edit self, now: Int) {
  if @mode_at(now) is :under_test(_) {
    @mode = :under_test(:passed)
    @had_missed_test = false
  }
}
