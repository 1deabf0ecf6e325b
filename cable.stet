// Puts together what the two ends have found, to say which stretches of cable have failed.

pub module

import ./wire { End, Stretch }

pub type FaultKind =
  | shorted
  | broken  // The detectors on both sides of it answer.
  | silent  // Nothing answers beyond it. Either it's broken, or the next detector has failed.

pub data Fault { stretch: Stretch, kind: FaultKind }

// Faults are in cable order. There are at most two, since an end can't see past its first.
pub type Condition =
  | sound
  | faulty(List<Fault>)
  | checking(List<Fault>)  // An end is still looking, so there may be more.

pub fn Condition.faults(self) -> List<Fault> {
  match self {
    :sound => []
    :faulty(faults) | :checking(faults) => faults
  }
}

// How one end's walk finishes.
internal type Finding =
  | searching
  | short_at(Stretch)
  | silence_at(Stretch)
  | far_end_at(Stretch)  // It heard the last detector, and can't tell about the stretch after that.

internal fn diagnose(from_a: Finding, from_b: Finding) -> Condition {
  claim every fault: Fault {
    result.faults().has(fault) == is_blamed(fault, from_a, from_b)
  }

  claim (result is :checking(_)) == (from_a is :searching or from_b is :searching)
  claim if result is :faulty(found) { not found.is_empty() }
  claim match result.faults() {
    [] | [_] => true
    [first, last] => first.stretch < last.stretch
    else => false
  }

  var faults = List<Fault>()
  if fault_seen(:a, from_a, from_b) is some(fault) { faults.push(fault) }
  if fault_seen(:b, from_b, from_a) is some(fault) { faults.push_unique(fault) }

  // Shorts that come and go can leave each end blaming a stretch that's past the other's.
  if faults.size == 2 and faults[0].stretch > faults[1].stretch { faults.swap(0, 1) }
  if from_a is :searching or from_b is :searching {
    :checking(faults)
  } else if faults.is_empty() {
    :sound
  } else {
    :faulty(faults)
  }
}

fn fault_seen(end: End, own: Finding, other: Finding) -> Fault? {
  match own {
    :searching | :far_end_at(_) => none
    :short_at(stretch) => Fault { stretch, kind: :shorted }
    :silence_at(stretch) => Fault { stretch, kind: try explain_silence(end, stretch, other) }
  }
}

// Returns none if the cable isn't to blame, or if the other end has a better name for the fault.
fn explain_silence(end: End, stretch: Stretch, other: Finding) -> FaultKind? {
  match other {
    :searching => :silent
    :short_at(stop) | :silence_at(stop) | :far_end_at(stop) => {
      has_crossed = if end == :a { stop < stretch } else { stop > stretch }
      if has_crossed { return none }
      if stop != stretch { return :silent }
      if other is :short_at(_) { none } else { :broken }
    }
  }
}

// The rest is for the claims, and is never compiled.

internal spec fn Finding.stop(self) -> Stretch? {
  match self {
    :searching => none
    :short_at(stretch) | :silence_at(stretch) | :far_end_at(stretch) => stretch
  }
}

// A stretch is shorted if either end says so, and broken if both ends hear up to it and no further.
// It's silent if one end hears nothing beyond it, and the other hasn't got that far.
internal spec fn is_blamed(fault: Fault, from_a: Finding, from_b: Finding) -> Bool {
  at = fault.stretch
  is_short = from_a == :short_at(at) or from_b == :short_at(at)
  match fault.kind {
    :shorted => is_short
    :broken => not is_short
      and from_a.stop() == at
      and from_b.stop() == at
      and (from_a is :silence_at(_) or from_b is :silence_at(_))
    :silent => (from_a == :silence_at(at) and (if from_b.stop() is some(stop) { stop > at }))
      or (from_b == :silence_at(at) and (if from_a.stop() is some(stop) { stop < at }))
  }
}
