// Times a day of slots on the largest ring: first the driver alone, and then with the simulator.

import ../simulator { Ring }
import ../smoke_loop { Driver }
import ../wire { Currents, End, Line, max_detectors }

const slots = 24 * smoke_loop.slots_per_hour

// Plays back what each detector of a clean ring answered, at next to no cost.
type Recording { answers: List<Currents> }

Recording is Line {
  fn feed(self, _end: End) {}
  fn exchange(self, _end: End, frame: u64) -> Currents { @answers[Int(frame >> 56) - 1] }
  fn is_fed(self, _end: End) -> Bool { true }
}

fn record() -> Recording {
  var ring = Ring(max_detectors)
  with Line = edit ring {
    Line.feed(:a)
    answers = List.filled_by(max_detectors, index => {
      request = wire.Request { to: index + 1, closes_switch: true, call_level: 255, hush: none }
      Line.exchange(:a, request.frame())
    })

    Recording { answers }
  }
}

// The claim is here and not on `step`, where it would bind every user's provider of Line too.
fn run_a_day(edit driver: Driver) {
  claim never allocates

  for _ in 0..slots { driver.step() }
}

fn time_a_day(title: Str) {
  var driver = Driver(max_detectors)
  start = Clock.monotonic()
  run_a_day(edit driver)
  nanoseconds = (Clock.monotonic() - start).micros() * 1000 / slots
  answering = driver.statuses().count(status => status.contact == :answering)
  Console.print("{title}: {nanoseconds} ns a slot, with {answering} answering")
}

fn main() {
  with Line = record() { time_a_day("The driver alone") }

  var ring = Ring(max_detectors)
  with Line = edit ring { time_a_day("With the simulator") }
}
