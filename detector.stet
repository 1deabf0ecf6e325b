// What the driver knows about one detector, and how it judges that detector's readings.
//
// Dust and smoke both raise a reading, and only their speed tells them apart. So the correction for
// dust creeps up, comes down quickly, and has a cap that even the slowest fire gets past.

must not panic

// What a clean detector reads in clean air.
pub const clean_reading = 25

// A fire is this much above a clean reading and the correction.
pub const alarm_smoke = 40

pub const correction_cap = 20

// A service notice lasts until the correction is down to this, so that it doesn't flicker.
const serviced_correction = correction_cap / 2

pub type Correction = Int where 0 <= it <= correction_cap

// How many slots it takes for a correction to grow by one.
pub type DustPeriod = Int where it >= 1

pub type Detector {
  pub readonly last_answer_slot: Size? = none,
  pub readonly is_in_alarm: Bool = false,
  pub readonly correction: Correction = 0,
  pub readonly needs_service: Bool = false,
  // Every reading after this slot has been higher than the correction accounts for.
  pub readonly high_since: Size = 0,
}
  claim if @correction == correction_cap { @needs_service }

pub fn Detector.new() -> Detector { Detector {} }

// The lowest reading that's a fire.
pub fn Detector.alarm_level(self) -> u8 { u8(clean_reading + @correction + alarm_smoke) }

pub fn Detector.record_reading(edit self, reading: u8, slot: Size, dust_period: DustPeriod) {
  claim @has_recorded(old self, reading, slot, dust_period)

  // No amount of dust hides a fire.
  claim if reading >= 85 { @is_in_alarm }

  @last_answer_slot = slot
  if reading >= @alarm_level() { @is_in_alarm = true }
  @track_dust(reading, slot, dust_period)
}

pub fn Detector.reset_alarm(edit self) {
  claim @is_reset_of(old self)

  @is_in_alarm = false
}

fn Detector.track_dust(edit self, reading: u8, slot: Size, dust_period: DustPeriod) {
  excess = Int(reading) - clean_reading - @correction
  if excess <= 0 or @is_in_alarm {
    @high_since = slot

    // Even a fall is one step at a time, so that one stray reading can't undo days of tracking.
    if excess < 0 and @correction > 0 { @correction -= 1 }
  } else if slot - @high_since >= dust_period and @correction < correction_cap {
    @high_since = slot
    @correction += 1
  }

  if @correction == correction_cap { @needs_service = true }
  if @correction <= serviced_correction { @needs_service = false }
}

// What a reading may do to a detector's record. The levels are written out, as README.md has them.
pub spec fn Detector.has_recorded(
  self,
  before: Detector,
  reading: u8,
  slot: Int,
  dust_period: Int,
) -> Bool {
  @last_answer_slot == slot
    and @is_in_alarm == (before.is_in_alarm or reading >= 65 + before.correction)
    and @correction <= 20
    and @has_only_crept(before, slot, dust_period)
}

// A correction grows by one at most, after a whole dust period, and then a new period starts.
pub spec fn Detector.has_only_crept(self, before: Detector, slot: Int, dust_period: Int) -> Bool {
  if @correction > before.correction {
    @correction == before.correction + 1
      and slot - before.high_since >= dust_period
      and @high_since == slot
  } else {
    @high_since == before.high_since or @high_since == slot
  }
}

pub spec fn Detector.is_reset_of(self, before: Detector) -> Bool {
  self == Detector { ..before, is_in_alarm: false }
}
