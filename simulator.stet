// A ring of detectors and cable that provides the Line port, and that you can damage and set
// alight.

pub module

import ./wire { Address, Currents, DetectorCount, End, Era, Line, Pulses, Request, Stretch }

pub type Cable = sound | broken | shorted

pub type Health =
  | working
  | mute        // It obeys requests, but can't send a pulse.
  | babbling    // It works, but never stops calling, whatever it's told.
  | dead        // It does nothing, and its switch is open. One that's been taken down is the same.
  | stuck_open  // It works, but its switch falls open and won't close.

// Bits to flip in the next exchange, in the request on its way out and in the pulses that come
// back.
pub data Noise { request: u64 = 0, pulses: Pulses = 0 }

const clean_reading = 25
const detectors_per_milliamp = 4

// What a detector forgets when it loses power.
type Memory { is_closed: Bool = false, call_level: u8 = 65, hushed_in: Era? = none }

type Detector { health: Health = :working, dust: u8 = 0, smoke: u8 = 0, memory: Memory = Memory {} }

// `powered` counts the detectors that this end's power reaches.
type Terminal { is_fed: Bool = false, powered: Size = 0 }

pub type Ring {
  detectors: List<Detector>,
  stretches: List<Cable>,
  terminals: [Terminal; 2],
  noise: Noise,
  // How many times a breaker has tripped.
  pub readonly trips: Size,
}

// Makes a clean, sound ring with no power.
pub fn Ring.new(size: DetectorCount) -> Ring {
  Ring {
    detectors: List.filled(size, Detector {}),
    stretches: List.filled(size + 1, Cable.sound),
    terminals: [Terminal {}; 2],
    noise: Noise {},
    trips: 0,
  }
}

pub fn Ring.size(self) -> Size { @detectors.size }

pub fn Ring.set_cable(edit self, stretch: Stretch, cable: Cable) {
  require stretch <= @size()

  @stretches[stretch] = cable
  @spread_power()
}

pub fn Ring.set_health(edit self, address: Address, health: Health) {
  require address <= @size()

  @detectors[address - 1].health = health
  if health == :dead { @detectors[address - 1].memory = Memory {} }
  if health == :stuck_open { @detectors[address - 1].memory.is_closed = false }
  @spread_power()
}

// A detector reads 25 in clean air, plus its dust and its smoke.
pub fn Ring.set_dust(edit self, address: Address, dust: u8) {
  require address <= @size()

  @detectors[address - 1].dust = dust
}

pub fn Ring.set_smoke(edit self, address: Address, smoke: u8) {
  require address <= @size()

  @detectors[address - 1].smoke = smoke
}

pub fn Ring.disturb(edit self, noise: Noise) { @noise = noise }

pub fn Ring.has_power(self, address: Address) -> Bool {
  require address <= @size()

  @is_powered_by(:a, address) or @is_powered_by(:b, address)
}

// Whether a detector would call for attention if it heard a request now.
pub fn Ring.is_calling(self, address: Address) -> Bool {
  require address <= @size()

  detector = @detectors[address - 1]
  @has_power(address) and detector.health is not :mute | :dead and detector.is_calling()
}

pub Ring is Line {
  fn feed(edit self, end: End) {
    @terminals[Int(end)].is_fed = true
    @spread_power()
  }

  fn exchange(edit self, end: End, frame: u64) -> Currents {
    noise = replace(edit @noise, Noise {})
    standing = u8(@terminals[Int(end)].powered / detectors_per_milliamp)
    request = Request.from_frame(frame ^ noise.request) else return draw(standing, noise.pulses)
    pulses = @deliver(end, request)
    if request.closes_switch and @hears(end, request.to) { @close_switch(request.to) }
    draw(standing, pulses ^ noise.pulses)
  }

  fn is_fed(self, end: End) -> Bool { @terminals[Int(end)].is_fed }
}

fn Ring.is_powered_by(self, end: End, address: Address) -> Bool {
  powered = @terminals[Int(end)].powered
  if end == :a { address <= powered } else { @size() - powered < address <= @size() }
}

fn Ring.hears(self, end: End, address: Address) -> Bool {
  @is_powered_by(end, address) and @detectors[address - 1].health != :dead
}

// Lets each detector that hears a request act on it, and returns the pulses that they send.
fn Ring.deliver(edit self, end: End, request: Request) -> Pulses {
  powered = @terminals[Int(end)].powered
  first = if end == :a { 1 } else { @size() - powered + 1 }
  var answer: Pulses = 0, call: Pulses = 0
  for address in first..first + powered {
    edit detector = @detectors[address - 1]
    if detector.health == :dead { continue }
    if request.hush == address {
      detector.memory.hushed_in = request.era
    } else if request.hush is none or detector.memory.hushed_in != request.era {
      detector.memory.hushed_in = none
    }

    if request.to == address { detector.memory.call_level = request.call_level }
    if detector.health == :mute { continue }
    if request.to == address { answer = wire.answer_pulses(address, detector.reading()) }
    if detector.is_calling() { call = max(call, request.call_pulses(address)) }
  }

  answer | call
}

fn Ring.close_switch(edit self, address: Address) {
  if @detectors[address - 1].health == :stuck_open { return }
  was_closed = replace(edit @detectors[address - 1].memory.is_closed, true)
  if not was_closed { @spread_power() }
}

// Works out how far each end's power gets, and trips the breaker of any that meets a short.
fn Ring.spread_power(edit self) {
  for end in End.all {
    if not @terminals[Int(end)].is_fed { continue }
    if @trace_power(end) is some(powered) {
      @terminals[Int(end)].powered = powered
    } else {
      @terminals[Int(end)] = Terminal {}
      @trips += 1
    }
  }

  for address in 1..=@size() {
    if not @has_power(address) { @detectors[address - 1].memory = Memory {} }
  }
}

// Returns how many detectors an end can power, or none if it's connected to a short.
fn Ring.trace_power(self, end: End) -> Size? {
  size = @size()
  for passed in 0..=size {
    match @stretches[if end == :a { passed } else { size - passed }] {
      :shorted => return none
      :broken => return passed
      :sound => {}
    }

    if passed == size { break }
    next = @detectors[if end == :a { passed } else { size - 1 - passed }]
    if not next.memory.is_closed { return passed + 1 }
  }

  size
}

// The sensor's scale ends at 255.
fn Detector.reading(self) -> u8 { u8(min(clean_reading + Int(@dust) + Int(@smoke), 255)) }

fn Detector.is_calling(self) -> Bool {
  @health == :babbling or (@memory.hushed_in is none and @reading() >= @memory.call_level)
}

fn draw(standing: u8, pulses: Pulses) -> Currents {
  var windows = [standing; 32]
  for window in 0..32 {
    windows[window] += wire.pulse_milliamps * u8((pulses >> (31 - window)) & 1)
  }

  Currents { standing, windows }
}
