// Puts together what the two ends have found, to say which stretches of cable have failed.

pub module

import ./wire { End, Stretch }

pub type FaultKind =
  | shorted
  | broken  // The detectors on both sides of it answer.
  | silent  // Nothing answers beyond it. Either it's broken, or the next detector has failed.

pub data Fault { stretch: Stretch, kind: FaultKind }

// Faults are in cable order. They are the first from each end, and any short that's cut out.
pub type Condition =
  | sound
  | tripped  // No fault has been found, but a breaker has tripped since the last retest.
  | faulty(List<Fault>)
  | checking(List<Fault>)  // An end is still looking, so there may be more.

pub fn Condition.faults(self) -> List<Fault> {
  match self {
    :sound | :tripped => []
    :faulty(faults) | :checking(faults) => faults
  }
}

// How one end's sweep finishes.
internal type Finding =
  | searching
  | short_at(Stretch)
  | silence_at(Stretch, Stretch?)  // The second is a short further on, if it has cut one out.
  | far_end_at(Stretch)  // It heard the last detector, and can't tell about the stretch after that.

internal fn diagnose(from_a: Finding, from_b: Finding) -> Condition {
  claim every fault: Fault {
    result.faults().has(fault) == is_blamed(fault, from_a, from_b)
  }

  claim (result is :checking(_)) == (from_a is :searching or from_b is :searching)
  claim if result is :faulty(found) { not found.is_empty() }
  claim is_in_cable_order(result.faults()) and result is not :tripped

  // The cable is only sound if any end that stops early has been passed by the other.
  claim if result is :sound {
    from_a is not :short_at(_)
      and from_b is not :short_at(_)
      and if from_a is :silence_at(_, _) or from_b is :silence_at(_, _) {
        from_a.stop() is some(a) and from_b.stop() is some(b) and a > b
      }
  }

  var faults = List<Fault>()
  for stretch in 0..=wire.max_detectors {
    invariant every fault: Fault {
      faults.has(fault) == (fault.stretch < stretch and is_blamed(fault, from_a, from_b))
    }

    invariant if faults.is_empty() and from_a.stop() is some(a) and from_b.stop() is some(b) {
      (a >= stretch or fault_on(a, from_a, from_b) is none)
        and (b >= stretch or fault_on(b, from_a, from_b) is none)
    }

    if fault_on(stretch, from_a, from_b) is some(kind) { faults.push(Fault { stretch, kind }) }
  }

  if from_a is :searching or from_b is :searching {
    :checking(faults)
  } else if faults.is_empty() {
    :sound
  } else {
    :faulty(faults)
  }
}

fn fault_on(stretch: Stretch, from_a: Finding, from_b: Finding) -> FaultKind? {
  if from_a.short() == stretch or from_b.short() == stretch { return :shorted }
  if from_a.silence() == stretch { return explain_silence(:a, stretch, from_b) }
  if from_b.silence() == stretch { explain_silence(:b, stretch, from_a) } else { none }
}

// Returns none if the cable isn't to blame.
fn explain_silence(end: End, stretch: Stretch, other: Finding) -> FaultKind? {
  match other {
    :searching => :silent
    :short_at(stop) | :silence_at(stop, _) | :far_end_at(stop) => {
      has_crossed = if end == :a { stop < stretch } else { stop > stretch }
      if has_crossed { return none }
      if stop == stretch { :broken } else { :silent }
    }
  }
}

fn Finding.short(self) -> Stretch? {
  match self {
    :searching | :far_end_at(_) => none
    :short_at(stretch) => stretch
    :silence_at(_, short) => short
  }
}

fn Finding.silence(self) -> Stretch? {
  if self is :silence_at(stretch, _) { stretch } else { none }
}

// The rest is for the claims, and is never compiled.

internal spec fn Finding.stop(self) -> Stretch? {
  match self {
    :searching => none
    :short_at(stretch) | :silence_at(stretch, _) | :far_end_at(stretch) => stretch
  }
}

spec fn is_in_cable_order(faults: [Fault]) -> Bool {
  every index in 1..faults.size { faults[index - 1].stretch < faults[index].stretch }
}

spec fn Finding.has_cut_out(self, at: Stretch) -> Bool {
  self == :short_at(at) or (self is :silence_at(_, short) and short == at)
}

spec fn Finding.is_silent_beyond(self, at: Stretch) -> Bool {
  self is :silence_at(stretch, _) and stretch == at
}

// A stretch is shorted if either end says so, and broken if both ends hear up to it and no further.
// It's silent if one end hears nothing beyond it, and the other hasn't got that far.
internal spec fn is_blamed(fault: Fault, from_a: Finding, from_b: Finding) -> Bool {
  at = fault.stretch
  is_short = from_a.has_cut_out(at) or from_b.has_cut_out(at)
  match fault.kind {
    :shorted => is_short
    :broken => not is_short
      and from_a.stop() == at
      and from_b.stop() == at
      and (from_a.is_silent_beyond(at) or from_b.is_silent_beyond(at))
    :silent => not is_short
      and ((from_a.is_silent_beyond(at) and (if from_b.stop() is some(stop) { stop > at }))
        or (from_b.is_silent_beyond(at) and (if from_a.stop() is some(stop) { stop < at })))
  }
}
