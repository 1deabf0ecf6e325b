// What the driver knows about one detector, and how it judges that detector's readings.

must not panic

// What a clean detector reads in clean air.
pub const clean_reading = 25

// A fire is this much smoke.
pub const alarm_smoke = 40

pub type Detector {
  pub readonly last_answer_slot: Size? = none,
  pub readonly is_in_alarm: Bool = false,
}

pub fn Detector.new() -> Detector { Detector {} }

// The lowest reading that's a fire.
pub fn Detector.alarm_level(self) -> u8 { clean_reading + alarm_smoke }

pub fn Detector.record_reading(edit self, reading: u8, slot: Size) {
  @last_answer_slot = slot
  if reading >= @alarm_level() { @is_in_alarm = true }
}

pub fn Detector.reset_alarm(edit self) { @is_in_alarm = false }
