// One end's sweep around the ring, which it repeats forever. It asks each detector in turn for its
// reading and has it close its switch, so the same sweep powers the ring up, polls it, and takes
// back whatever has been mended.
//
// It also brackets a short. A trip opens every switch, so the next pass powers one more stretch in
// each turn, until it closes onto the short and trips again. Later passes leave that switch open.

import ./cable { Finding }
import ./wire { DetectorCount, End, Stretch }

// A place on the ring, counted from this end. Detector 1 is the nearest, and the end itself is 0.
// A stretch has the depth of the switch that powers it.
pub type Depth = Int where 0 <= it <= wire.max_detectors

pub type Move = feed | ask_and_close(Depth) | ask(Depth) | rest

// Noise can spoil a request or an answer, so silence is only believed after this many tries.
const max_tries = 3

pub type Sweep {
  pub readonly size: DetectorCount,
  pub readonly next: Depth = 0,
  tries: Size = 0,
  // The furthest detector that has answered on this pass, and when it did.
  furthest: Depth = 0,
  furthest_slot: Size = 0,
  furthest_last_pass: Depth? = none,
  // The furthest, once two passes in a row agree. A cable can break behind the sweep in one pass.
  pub readonly reach: Depth? = none,
  // When the end last heard that far, on a pass that has finished.
  reach_slot: Size = 0,
  // More than one detector has answered on this pass.
  heard_several: Bool = false,
  pub readonly heard_several_last_pass: Bool = false,
  // The stretch that was being powered at the last trip, unless it has since taken power.
  pub readonly suspect: Depth? = none,
  pub readonly short: Depth? = none,
} where next <= size and furthest <= size and (reach else 0) <= size and (short else 0) <= size

pub fn Sweep.new(size: DetectorCount) -> Sweep { Sweep { size } }

pub fn Sweep.next_move(self) -> Move {
  if @short == @next {
    if @next == 0 { :rest } else { :ask(@next) }
  } else {
    if @next == 0 { :feed } else { :ask_and_close(@next) }
  }
}

// Whether this end's power should be on, so that finding it off means that its breaker tripped.
pub fn Sweep.expects_power(self) -> Bool { @next > 0 }

pub fn Sweep.finding(self, end: End) -> Finding {
  if @short is some(short) and (@reach else short) >= short {
    return :short_at(@stretch_at(end, short))
  }

  reach = @reach else return :searching
  if reach == @size {
    :far_end_at(@stretch_at(end, reach))
  } else {
    :silence_at(@stretch_at(end, reach), @short.map(short => @stretch_at(end, short)))
  }
}

// Whether two passes have agreed that this is the furthest detector, and the last one did too.
pub fn Sweep.stops_at(self, depth: Depth) -> Bool {
  @reach == depth and @furthest_last_pass == depth
}

// The end took power, or the detector answered.
pub fn Sweep.record_success(edit self, slot: Size) {
  claim @blames_no_more_than(old self) and @short == old @short and @expects_power()
  claim every depth: Depth {
    depth < old @next or @last_heard_beyond(depth) <= (old self).last_heard_beyond(depth)
  }

  // Answers come in order, so if another came on this pass, it was the furthest until now.
  previous = replace(edit @furthest, @next)
  @heard_several = previous > 0
  @furthest_slot = slot
  @advance()
}

// The sweep goes on past a silent detector, whose switch may still be closed. Only the first of a
// run is tried again, since the rest are most likely cut off.
pub fn Sweep.record_silence(edit self) {
  claim @blames_no_more_than(old self) and @short == old @short
  claim if (old self).expects_power() { @expects_power() }
  claim @has_heard_no_more_than(old self)

  if @furthest == @next - 1 and @tries + 1 < max_tries { @tries += 1 } else { @advance() }
}

// The end lost its power during its own move. That may be chance, since a short can appear anywhere
// at any time, so a stretch is only blamed when it happens there twice running.
pub fn Sweep.record_trip_on_move(edit self) {
  claim @short == if old @suspect == old @next { old @next } else { old @short }
  claim if @short == old @next { @suspect is none } else { @suspect == old @next }
  claim @has_heard_no_more_than(old self)

  depth = @next
  if @suspect == depth { @short = depth }
  @record_trip()
  if @short != depth { @suspect = depth }
}

// The end lost its power, so every switch that it had closed is open.
pub fn Sweep.record_trip(edit self) { self = Sweep { size: @size, short: @short } }

// Lets the sweep close onto the stretch that it had blamed.
pub fn Sweep.forget_short(edit self) {
  if @short is none { return }
  @short = none
  @furthest_last_pass = none
  @reach = none
}

// Passes may never agree again, as when a loose joint keeps taking the power from part of the
// sweep. So a reach only stands for as long as the end goes on hearing that far.
pub fn Sweep.forget_stale_reach(edit self, slot: Size, silence_limit: Size) {
  if (@reach else 0) > 0 and slot - @reach_slot > silence_limit { @reach = none }
}

// The other end has heard a detector at this depth. If that was across the short, it has gone.
pub fn Sweep.record_heard_from_far_side(edit self, depth: Depth) {
  if @short is some(short) and depth <= short { @forget_short() }
}

fn Sweep.advance(edit self) {
  @tries = 0
  if @suspect == @next { @suspect = none }
  if @next < @size and @short != @next { @next += 1 } else { @start_next_pass() }
}

fn Sweep.start_next_pass(edit self) {
  if @furthest_last_pass == @furthest { @reach = @furthest }
  if @furthest >= (@reach else 0) { @reach_slot = @furthest_slot }
  @furthest_last_pass = @furthest
  @heard_several_last_pass = replace(edit @heard_several, false)
  @next = 1
  @furthest = 0
}

fn Sweep.stretch_at(self, end: End, depth: Depth) -> Stretch {
  require depth <= @size

  if end == :a { depth } else { @size - depth }
}

pub spec fn Sweep.blames_no_more_than(self, before: Sweep) -> Bool {
  (@suspect is none or @suspect == before.suspect) and (@short is none or @short == before.short)
}

// The last slot in which, by this record, a detector beyond a depth answered. It's 0 for never.
pub spec fn Sweep.last_heard_beyond(self, depth: Int) -> Int {
  max(
    if @furthest > depth { @furthest_slot } else { 0 },
    if (@reach else 0) > depth { @reach_slot } else { 0 },
  )
}

pub spec fn Sweep.has_heard_no_more_than(self, before: Sweep) -> Bool {
  every depth: Depth { @last_heard_beyond(depth) <= before.last_heard_beyond(depth) }
}

pub spec fn Sweep.is_dated_by(self, slot: Int) -> Bool {
  @furthest_slot <= slot and @reach_slot <= slot
}
