// What passes over the cable, and the hardware that the driver needs at the panel.
//
//   end A --0-- [1] --1-- [2] --2-- … [n] --n-- end B
//
// Detectors are numbered from 1 in cable order, and stretch k follows detector k. Each detector
// takes power from either side, and has a switch between its sides that falls open without power.

pub module

must not panic

// An address is one byte on the wire, where 0 means nobody.
pub const max_detectors = 255

pub type Address = Int where 1 <= it <= max_detectors
pub type DetectorCount = Int where 1 <= it <= max_detectors
pub type Stretch = Int where 0 <= it <= max_detectors
pub type End = a | b

// An era lasts until the driver has to hear a detector that it has hushed, as it does after a reset
// or when a room comes back into service. Its number has 15 bits, and wraps round.
pub const era_count = 1 << 15

pub type Era = Int where 0 <= it < era_count

// The panel's two terminals. Each has a breaker that cuts its power as soon as it meets a short.
pub port Line {
  // Turns on one end's power, if it's off. This takes a slot.
  feed(end: End)

  // Sends a request's 64 bits from one end, and measures the current there. This takes a slot. A
  // detector answers before it closes its switch, and any breaker has tripped by the time that
  // this returns.
  exchange(end: End, frame: u64) -> Currents

  // Whether an end's power is on, which it isn't once its breaker has tripped.
  is_fed(end: End) readonly -> Bool
}

pub data Request {
  to: Address,
  // The detector is to close its switch. If this is false, the switch stays as it is.
  closes_switch: Bool,
  // From now on, the detector is to call for attention when it reads this much or more.
  call_level: u8,
  // This is for every detector that hears it. The one that's named stops calling, and if none is
  // named, they may all call again.
  hush: Address?,
  // A hush ends at the first request from another era, so it doesn't matter which ones are missed.
  era: Era = 0,
  // Whose call wins in this slot. After it come the addresses below, and then round from the top.
  first_caller: Address = max_detectors,
}

// Milliamps drawn in one slot: first with every detector quiet, and then in each of 32 windows.
pub data Currents { standing: u8, windows: [u8; 32] }

// A bit for each window that had a pulse, with the first window in the highest bit. There are 8 for
// a call, 8 for the reading of the detector that was asked, and 16 for that reading's check.
pub type Pulses = u32

pub const pulse_milliamps = 20

pub fn End.other(self) -> End {
  if self == :a { :b } else { :a }
}

// The bytes are, from the highest: address, two for the switch's bit and the era, call level, hush,
// first caller, and two of check.
pub fn Request.frame(self) -> u64 {
  claim Request.from_frame(result) == self

  body = (u64(@to) << 40)
    | (u64(Int(@closes_switch)) << 39)
    | (u64(@era) << 24)
    | (u64(@call_level) << 16)
    | (u64(@hush else 0) << 8)
    | u64(@first_caller)

  (body << 16) | u64(request_check(body))
}

// Reads a frame as a detector does. Returns none if it's damaged.
pub fn Request.from_frame(frame: u64) -> Request? {
  body = frame >> 16
  if u16.wrap(frame) != request_check(body) { return none }
  Request {
    to: try Address.of(Int(body >> 40)),
    closes_switch: ((body >> 39) & 1) == 1,
    era: Int((body >> 24) & 0x7fff),
    call_level: u8.wrap(body >> 16),
    hush: Address.of(Int(u8.wrap(body >> 8))),
    first_caller: try Address.of(Int(u8.wrap(body))),
  }
}

// The standing current depends on how many detectors have power, so pulses are measured from it.
pub simd fn Currents.pulses(self) -> Pulses {
  claim every window in 0..32 {
    has_pulse(result, window) == (@windows[window] >= @standing + 10)
  }

  threshold = u32(@standing) + pulse_milliamps / 2
  var pulses: u32 = 0
  for window in 0..32 {
    pulses |= if u32(@windows[window]) >= threshold { u32(1) << (31 - window) } else { 0 }
  }

  pulses
}

spec fn has_pulse(pulses: Pulses, window: Int) -> Bool { ((pulses >> (31 - window)) & 1) == 1 }

// The check covers the address too, so an answer can't be taken for another detector's.
pub fn answer_pulses(from: Address, reading: u8) -> Pulses {
  (u32(reading) << 16) | u32(add_to_check(add_to_check(answer_check_start, u8(from)), reading))
}

// Returns the reading of the detector that was asked, or none if it was silent or garbled.
pub fn reading_in(pulses: Pulses, asked: Address) -> u8? {
  reading = u8.wrap(pulses >> 16)
  if (pulses & 0xff_ffff) == answer_pulses(asked, reading) { reading } else { none }
}

// How many addresses come before this one, counting down from `first` and then round from the top.
pub fn place_from(first: Address, address: Address) -> Int {
  if address <= first { first - address } else { first + max_detectors - address }
}

// A caller drops out when it sees a pulse that it didn't send, so the highest number is heard. The
// first caller's is 255, and each place after that is one less.
pub fn Request.call_pulses(self, from: Address) -> Pulses {
  u32(max_detectors - place_from(@first_caller, from)) << 24
}

// A call has no check, so it's only a reason to ask that detector for its reading.
pub fn Request.caller_in(self, pulses: Pulses) -> Address? {
  number = Int(pulses >> 24)
  if number == 0 { return none }
  place = max_detectors - number
  if place < @first_caller { @first_caller - place } else { @first_caller + number }
}

const request_check_start: u16 = 0xffff

// With most values here, 0xffff among them, some detector's answer is one unbroken run of pulses,
// or a fire in three windows. The laws in proved.stet show that this one allows neither.
const answer_check_start: u16 = 0x13af

fn request_check(body: u64) -> u16 {
  var check = request_check_start
  for byte in reverse 0..6 { check = add_to_check(check, u8.wrap(body >> (8 * byte))) }
  check
}

// CRC-16 with the polynomial 0x1021, a byte at a time and without a table.
fn add_to_check(check: u16, byte: u8) -> u16 {
  mixed = (check >> 8) ^ u16(byte)
  folded = mixed ^ (mixed >> 4)
  (check <<% 8) ^ (folded <<% 12) ^ (folded <<% 5) ^ folded
}
