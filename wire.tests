// The same CRC, a bit at a time.
fn plain_check(bytes: [u8], start: u16 = 0xffff) -> u16 {
  var check = start
  for byte in bytes {
    check ^= u16(byte) << 8
    for _ in 0..8 {
      check = if check >= 0x8000 { (check <<% 1) ^ 0x1021 } else { check << 1 }
    }
  }

  check
}

// This is the published check value of CRC-16/CCITT-FALSE.
expect plain_check("123456789") == 0x29b1

test "a request is its six bytes and their CRC" (request: Request) {
  bytes = [
    u8(request.to),
    u8(128 * Int(request.closes_switch) + request.era / 256),
    u8(request.era % 256),
    request.call_level,
    u8(request.hush else 0),
    u8(request.first_caller),
  ]
  frame = request.frame().be_bytes()
  expect frame[..] == concat([bytes, plain_check(bytes).be_bytes()])
  expect Request.from_frame(request.frame()) == request
}

test "a request with a wrong bit is ignored" (request: Request) {
  for bit in 0..64 {
    expect Request.from_frame(request.frame() ^ (u64(1) << bit)) is none
  }
}

test "an answer and a call share a slot" (request: Request, reading: u8, caller: Address) {
  asked = request.to
  pulses = answer_pulses(asked, reading) | request.call_pulses(caller)
  expect u16.wrap(pulses) == plain_check([u8(asked), reading], start: 0x13af)
  expect reading_in(pulses, asked) == reading and request.caller_in(pulses) == caller
  expect request.caller_in(answer_pulses(asked, reading)) is none
}

test "neither silence nor a jammed line is a reading" {
  for asked in 1..=max_detectors {
    expect reading_in(0, asked) is none and reading_in(0xffff_ffff, asked) is none
  }
}

test "an answer isn't taken for another detector's" (from: Address, reading: u8) {
  for asked in 1..=max_detectors {
    expect (reading_in(answer_pulses(from, reading), asked) is not none) == (asked == from)
  }
}

test "a pulse is 10 mA or more above the standing current" (currents: Currents) {
  var expected: u32 = 0
  for milliamps in currents.windows {
    expected = expected * 2 + if Int(milliamps) - Int(currents.standing) >= 10 { 1 } else { 0 }
  }

  expect currents.pulses() == expected
}

test "the threshold is exact, and the first window is the highest bit" {
  var currents = Currents { standing: 70, windows: [79; 32] }
  currents.windows[0] = 80
  expect currents.pulses() == 0x8000_0000
}
