// Which callers have been hushed, and when they have to be heard again.
//
// A caller that has nothing more to tell is hushed, so that it doesn't slow a new fire. There's no
// time to wake a whole floor one by one, so hushes all end together. Every request carries the
// number of an era, and a hush ends at the first request from another one. An era that has a hush
// in it ends in just two ways:
// - at a full reset, by `end_era`
// - at the start of a slot in which a room that was hushed can't be any more, by `review`

must not panic

import ./address_set { AddressSet }
import ./detector { Detector, Rooms }
import ./wire { Address, DetectorCount, End, Era }

pub type Hushes {
  pub readonly era: Era = 0,
  // Each end repeats its latest in every request, so that hushing a detector doesn't take a slot.
  pub readonly latest: [Address?; 2] = [none, none],
  // Every address that has been hushed in this era.
  pub readonly hushed: AddressSet = AddressSet.new(),
  // Looking at every room in every slot would be slow, and there's no need until this many slots
  // have run. That's when a mode runs out, or at once after the crew has changed a room.
  pub readonly next_review: Int = 0,
}
  claim every hush in @latest {
    if hush is some(address) { @hushed.has(address) }
  }

  claim every address: Address {
    if @hushed.has(address) { @latest[0] is not none or @latest[1] is not none }
  }

pub fn Hushes.new() -> Hushes { Hushes {} }

// Whether the driver can do without a room's calls, once this many slots have run. A test has to be
// heard until it's passed, even if the room is in alarm.
pub fn can_be_hushed(room: Detector, slot: Size) -> Bool {
  match room.booking.mode_at(slot) {
    :in_service => room.is_in_alarm
    :out_of_service | :under_test(:passed) => true
    :under_test(:waiting) => false
  }
}

pub fn Hushes.add(edit self, end: End, address: Address) {
  @latest[Int(end)] = address
  @hushed.add(address)
}

// Lets every detector call again. Those that needn't be heard are hushed again when they do.
pub fn Hushes.end_era(edit self) {
  // An era with no hush is kept, so that a run of resets can't bring an old one's number round.
  if @latest.any(hush => hush is not none) { @era = (@era + 1) % wire.era_count }
  @latest = [none, none]
  @hushed = AddressSet.new()
}

// The room may have been hushed for an alarm or a mode that it no longer has. That isn't settled
// until the next slot starts, since the crew may change the room again first.
pub fn Hushes.record_changed_room(edit self, slot: Size) { @next_review = slot }

pub fn Hushes.is_review_due(self, slot: Size) -> Bool { slot >= @next_review }

// Ends the era if a room that was hushed in it has to be heard. An unknown caller is in no room,
// and needn't be heard again before a full reset.
pub fn Hushes.review(edit self, rooms: Rooms, size: DetectorCount, slot: Size) {
  spec must_wake = any address in 1..=size {
    (old @hushed).has(address) and not can_be_hushed(rooms[address], slot)
  }

  claim @are_reviewed_in_time(rooms, size, slot) and not @is_review_due(slot)
  claim if must_wake {
    @era == (old @era + 1) % 32_768 and @latest[0] is none and @latest[1] is none
  } else {
    @are_unchanged_from(old self)
  }

  var must_end = false, next = Int.max_value()
  for address in 1..size + 1 {
    room = rooms[address]
    if @hushed.has(address) and not can_be_hushed(room, slot) { must_end = true }
    if room.booking.ends > slot { next = min(next, room.booking.ends) }
  }

  if must_end { @end_era() }
  @next_review = next
}

// No review is put off for too long. Until the next one, every room that's hushed can stay so, and
// no mode runs out.
pub spec fn Hushes.are_reviewed_in_time(
  self,
  rooms: Rooms,
  size: DetectorCount,
  slot: Size,
) -> Bool {
  (every address in 1..=size {
    if @hushed.has(address) { slot >= @next_review or can_be_hushed(rooms[address], slot) }
  })
    and every address in 1..=size {
      if rooms[address].booking.ends > slot { rooms[address].booking.ends >= @next_review }
    }
}

// The same addresses are hushed in the same era, though the next review may have moved.
pub spec fn Hushes.are_unchanged_from(self, before: Hushes) -> Bool {
  self == Hushes { ..before, next_review: @next_review }
}
