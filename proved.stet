// Laws about several calls. This file is only here for its proofs, and can't be imported.

import ./smoke_loop { Driver, line_shows_fire }
import ./wire { Address, End }

// Whatever the driver is doing, and whatever the other end meets, a fire is latched in five slots.
pub fn fire_is_latched_in_five_slots(edit driver: Driver, end: End, address: Address) {
  require address <= driver.size
  proved require driver.is_powering(end)

  claim if line_shows_fire(end, address, (old driver).status(address).correction) {
    driver.status(address).is_in_alarm
  }

  driver.step()
  driver.step()
  driver.step()
  driver.step()
  driver.step()
}

// A correction gains one for each dust period at most, however the readings go.
pub fn dust_correction_only_creeps(edit driver: Driver, address: Address, slots: Size) {
  require address <= driver.size

  spec start = (old driver).slot
  spec first = (old driver).status(address).correction
  claim (driver.status(address).correction - first - 1) * driver.dust_period <= slots

  for passed in 0..slots {
    invariant driver.slot == start + passed and address <= driver.size
    invariant if driver.status(address).correction > first {
      start + (driver.status(address).correction - first - 1) * driver.dust_period
        <= (driver.high_since(address) else driver.slot)
        <= driver.slot
    }

    driver.step()
  }
}

// A correction can't grow for a whole dust period after any moment when its detector was
// unreachable, was in alarm, or had last read no more than the correction accounts for.
pub fn dust_period_starts_again(edit driver: Driver, address: Address, slots: Size) {
  require address <= driver.size and slots <= driver.dust_period
  proved require driver.status(address).contact == :unreachable
    or driver.status(address).is_in_alarm
    or driver.high_since(address) is none

  spec start = (old driver).slot
  spec first = (old driver).status(address).correction
  claim driver.status(address).correction <= first

  for passed in 0..slots {
    invariant driver.slot == start + passed and address <= driver.size
    invariant slots <= driver.dust_period and driver.status(address).correction <= first
    invariant if driver.high_since(address) is some(since) {
      since > start or driver.status(address).contact == :unreachable
    }

    driver.step()
  }
}

pub proof fn an_answer_and_a_call_are_both_read(asked: Address, reading: u8, caller: Address) {
  spec pulses = wire.answer_pulses(asked, reading) | wire.call_pulses(caller)
  claim wire.reading_in(pulses, asked) == reading and wire.caller_in(pulses) == caller
}

pub proof fn silence_is_no_answer(asked: Address) { claim wire.reading_in(0, asked) is none }

// Noise in up to three windows can lose an answer, but can't change it.
pub proof fn light_noise_changes_no_reading(asked: Address, reading: u8, noise: u32) {
  require noise.count_ones() <= 3

  claim if wire.reading_in(wire.answer_pulses(asked, reading) ^ noise, asked) is some(heard) {
    heard == reading
  }
}
