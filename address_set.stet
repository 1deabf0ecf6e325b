// A set of addresses that never allocates.

must not panic

import ./wire { Address }

// This is indexed by address, so the first is unused.
pub type AddressSet { members: [Bool; wire.max_detectors + 1] }

pub fn AddressSet.new() -> AddressSet { AddressSet { members: [false; wire.max_detectors + 1] } }

pub fn AddressSet.has(self, address: Address) -> Bool { @members[address] }

pub fn AddressSet.add(edit self, address: Address) { @members[address] = true }
