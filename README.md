# smoke_loop

This Stet package drives a ring of up to 255 smoke detectors. It raises an alarm for a fire, keeps the
ring working through a short or a break, and tells a hotel's maintenance crew which detector needs
cleaning and which stretch of cable has failed. It comes with a simulated ring to run it on. Its
protocol is its own, and it isn't certified for a real building.

## Getting started
The cable leaves the panel at end A and comes back at end B, and both ends power it. Each detector's
*address* is its place in the cable, counted from 1, and *stretch* k is the cable after detector k.

    end A --0-- [1] --1-- [2] --2-- … [n] --n-- end B

The driver's only clock is the *slot*, which is the time for one request and its answer. Your program
calls `step()` once in each. The times on this page take a slot to be 10 ms.

To make a program and add the package to it, run these commands:

```sh
stet new panel tool
cd panel
stet add PATH/TO/THIS/FOLDER hotel/smoke_loop
```

Put this in src/main.stet, and run it with `stet run src/main.stet`. It shorts the cable, starts a
fire, runs the driver for a second and prints the crew's report.

```stet
import hotel/smoke_loop { Driver }
import hotel/smoke_loop/report
import hotel/smoke_loop/simulator { Ring }
import hotel/smoke_loop/wire { Line }

fn main() {
  rooms: List<Text> = ["101", "102", "103", "104"]
  var driver = Driver(rooms.size), ring = Ring(rooms.size)
  ring.set_cable(2, :shorted)
  ring.set_smoke(4, 90)
  with Line = edit ring {
    for _ in 0..100 { driver.step() }
  }

  Console.print(report.for_crew(driver, rooms))
}
```
```text
FIRE: 104
Cable: shorted between 102 and 103
Answering: 101, 102, 103, 104
```

To drive hardware in place of the simulator, provide the `Line` port that wire.stet describes.

## Reading the report
A short makes the breaker at an end cut its power, which is called a *trip*. The driver then finds the
shorted stretch, and leaves it without power by keeping open the switches in the detectors beside it.
It only tries that stretch again when the crew asks for a *retest*, by `retest_shorts()`. The crew can
also *reset* one room's alarm, or all of them with a *full reset*.

The lines come in this order, and one with nothing to list is left out. Shorts and breaks are listed
together, in cable order.

| Line | What it means | What the crew should do |
|-|-|-|
| `FIRE` | The room has had a fire's smoke. The alarm is *latched*, so it stays until it's reset. | Treat it as a fire. Reset it once the room is safe and aired. |
| `Smoke, alarm held back` | The room has that much smoke, but is out of service or under test. | Check that the smoke is from the work or the test. |
| `Smoke, then unreachable` | The detector went quiet while its smoke was held back. The line stays until it answers again, and raises no alarm. | Check the room at once, since a fire may have destroyed the detector. |
| `Unknown detector calling` | A detector beyond the driver's count is smoky or stuck. The line gives its address, and raises no alarm. | Check it for fire, and have the count put right. A full reset clears the line. |
| `Cable: shorted between …` | That stretch is shorted, and has been cut out. | Mend it, and then retest. |
| `Cable: broken between …` | Both ends hear up to that stretch and no further. Next to end B, the driver's count may be too low instead. | Mend it. The line goes by itself. |
| `Cable: broken, or a detector has failed, between …` | One end hears nothing past that stretch, and the other can't get there. | Check the stretch and the detectors beside it. |
| `Cable: sound` | No fault has been found, and nothing has tripped since the last retest. | Nothing is needed. |
| `Cable: still being checked` | An end hasn't finished looking, so there may be more faults. | Wait. If it stays, look for a loose joint or a short that comes and goes. |
| `Cable: tripped by a short that isn't located` | A breaker has tripped since the last retest, and no stretch is blamed. | Look for a short that comes and goes, and then retest. |
| `Unreachable` | The detector isn't answering, so the room has no cover. | Have the room watched. Mend any cable faults and retest, or else replace the detector. |
| `Out of service` | The room's alarm is held back for the minutes shown, rounded up. | Have the room watched. |
| `Under test` | The alarm is held back in the same way, and the test is `waiting` or `passed`. | Give a waiting detector test smoke, and air the room before its time is up. |
| `Stuck calling, needs replacing` | The detector keeps calling for attention when it shouldn't, which slows other alarms a little. | Replace it. |
| `Switch won't close, needs replacing` | Both ends hear the detector, and neither hears past it. | Replace it soon, since one break would now lose rooms. |
| `Test not passed` | A test ended without a pass. Only a later pass clears the line. | Test it again, and replace it if it fails. |
| `Needs cleaning` | The detector has as much dust as the driver can correct for. | Clean it. The line goes by itself. |
| `Answering` | The detector has answered in the last 16 × (size + 2) slots, where size is the number of detectors. | Nothing is needed. |

## The driver's calls
| Call | What it does |
|-|-|
| `Driver(size, dust_period)` | Makes a driver. A dust correction grows by at most one in each period, which defaults to 360,000 slots, or an hour. |
| `step()` | Does one slot's work. Call it from a timer. |
| `statuses()`, `status(address)` | Gives what the report says about each room, and its dust correction, as a `Status`. |
| `has_alarm()`, `unknown_callers()` | Says whether any alarm is latched, and lists the unknown detectors in rising order. |
| `cable_condition()`, `has_unlocated_short()` | Gives the report's cable lines as data, with the first fault from each end and any short that's cut out. |
| `reset_alarms()` | Does a full reset, which clears every alarm and unknown detector, even unreachable ones. Any that still has smoke comes back. |
| `reset_alarm(address)` | Clears just that room's alarm, even if it's unreachable. Smoke that's still there shows again. |
| `retest_shorts()` | Tries the shorted stretches again, and forgets past trips. |
| `take_out_of_service(address, slots)` | Holds back a room's alarm for 1 to 8,640,000 slots, which is a day. Any other time fails with `TimeRefused`. |
| `put_under_test(address, slots)` | Does the same, and a reading that would be a fire passes the test. |
| `put_back(address)` | Puts the room back in service early. |

A call panics if an address isn't installed, a size or a dust period is out of range, or the report
isn't given one room name for each detector.

## Building work and walk tests
Out of service and under test are a room's two *modes*. **In either mode, a real fire in that room is
held back too.** Have someone watch the room, and ask for no more time than the job needs.

```stet
import hotel/smoke_loop { Driver, slots_per_hour, slots_per_minute }
import hotel/smoke_loop/report
import hotel/smoke_loop/simulator { Ring }
import hotel/smoke_loop/wire { Line }

fn main() {
  rooms: List<Text> = ["101", "102", "103", "104"]
  var driver = Driver(rooms.size), ring = Ring(rooms.size)
  driver.take_out_of_service(3, slots_per_hour)
  for address in [1, 2, 4] { driver.put_under_test(address, 5 * slots_per_minute) }
  ring.set_smoke(3, 90)  // The builders start sanding.
  ring.set_smoke(1, 40)  // The crew gives 101 a puff of test smoke.
  with Line = edit ring {
    for _ in 0..100 { driver.step() }
  }

  driver.put_back(4)
  Console.print(report.for_crew(driver, rooms))
}
```
```text
Smoke, alarm held back: 101, 103
Cable: sound
Out of service: 103 (60 min)
Under test: 101 (passed, 5 min), 102 (waiting, 5 min)
Test not passed: 104
Answering: 101, 102, 103, 104
```

A room comes back by itself when its time is up, even if it's unreachable, and its next reading can
raise an alarm. One that passes its test stays under test until then, so that the smoke can clear.
Asking again for the same mode replaces the time left, and asking for the other ends the first.

## How it works
The two ends take turns to *poll* the detectors, each asking round the whole ring for their readings.
Clean air reads 25, and a fire is 65 plus the detector's *correction* for dust, which creeps up to at
most 20. A detector that sees a fire doesn't wait for its poll, but *calls* during any other, and is
asked next. Once it has nothing more to tell, it's *hushed*, so that it doesn't slow the next fire.

## Limits
**Fires and dust**
- One reading is enough for an alarm, and heavy noise can pass for one. A line that's all noise can
  raise a false alarm as often as every 14 minutes.
- After a trip, a fire waits for power to get back to it. That's about 2 × size slots on a healthy
  ring. It was twice that with other detectors calling or with every second one mute, and four times
  that with both, which is 20 s on 255 detectors.
- Noise or a detector that jams the part of the slot that's kept for calls makes fires wait for their
  routine polls. It can also get every detector named as stuck.
- Dust of 40 or more that arrives during a mode is a fire when the room comes back, and is never
  listed as needing cleaning. Clean the detector before its time is up.
- A cleaned detector's correction takes time to fall, and until then a fire needs up to 60 of smoke
  and not 40. On 255 detectors that took a minute, or over 3.5 with a break and two stuck detectors.
- A sensor that reads far below clean air is taken as healthy, though it could be blind.
- If a detector fails just before its mode ends, its held-back smoke has no line until the room counts
  as unreachable. That takes 16 × (size + 2) slots of silence, which is 41 s on 255 detectors.

**Cable**
- **`Cable: sound` doesn't prove that there's no break.** On 255 detectors, a new one can take 15 s or
  more to show, and one that comes and goes may never show.
- A stretch stays cut out after its short has gone, so one break then loses rooms. A short that
  flickers can also get a sound stretch cut out. Retest whenever rooms beyond a short are unreachable.
- A steady short can hide one that flickers. The rooms between them may be unreachable, with only the
  steady one named.
- A switch that won't close may go unnamed if there's a second fault, and always does on a ring of
  one. The cable beside it may then be reported as broken.
- The driver never closes an unknown detector's switch, so of several, it may only hear the first and
  the last.

**Restarts**
- A new driver starts with no alarms, corrections, modes, notices or trips, and a program has no way to
  save them. So it loses the alarm of a room that it can't reach. Smoke that was held back becomes a
  fire, and so does dust of 40 or more.
- On a ring that kept its power, a new driver can be late with a fire during its first pass round the
  ring. That took up to 253 slots on 255 detectors.

## What's proved
To confirm these, run `stet prove deps` in your program. They're about what the driver sends and what
its calls return, and hold whatever the line does unless they say otherwise. A reading only counts if
its answer passed a 16-bit check.

**Alarms**
- An alarm starts exactly when a room that's in service reads at least 65 plus its correction. So no
  correction can hide a reading of 85.
- An alarm only ends by a full reset or a reset of its own room. Resetting one room changes no other
  room's status, no correction, notice or mode, and nothing that's known of the cable.
- A fire in a room that's in service is latched within 5 slots, plus 4 for each other address that's
  heard calling, even one that's unknown or never stops. This assumes that one end keeps its power,
  hears that fire's call or one that's ahead of it at every request, and gets an answer when it asks
  that room, and that each of the room's readings is a fire.
- The driver never tells a detector to call at more than its alarm level. It never hushes a room that's
  in service with no alarm, or whose test is waiting. As soon as a hushed room has to be heard, its
  requests say that the hushes are over.
- A room is listed as stuck calling once three of its answers have come with a call that it shouldn't
  have made, unless it's found quiet between them, and never while it's unreachable.
- An unknown detector is listed exactly when it answers together with its own call, and only a full
  reset takes it off the list. Noise can pass for a call, here or for a stuck detector.

**Modes**
- Asking for a mode, or putting a room back, changes no alarm, no correction and no other room. A time
  in range is always taken, and any other changes nothing.
- A room only leaves service when that's asked for, and unless it's asked again or put back, it comes
  back after exactly that many slots. In that time no step starts or ends its alarm. Its correction
  can't grow then, or for a whole dust period after.
- A test is passed exactly by a reading, taken during it, that would be a fire. If the test lasts
  longer than a fire's limit, that's seen within the limit, on the same assumptions. One that ends
  without a pass leaves a notice, and only a pass clears it.
- A room with no alarm whose last reading was at a fire's level shows as held back exactly when it's
  answering and in a mode. It shows as unreachable after smoke exactly when it's unreachable and that
  reading was taken in a mode. No other room shows as either.

**Dust**
- A correction never exceeds 20. The notice to clean starts at 20, and lasts until it's down to 10.
- Below 20, a correction grows by one just when a whole dust period ends in which its detector was
  answering, was in service with no alarm, and gave nothing but higher readings. It falls by one with
  each lower reading in a row, from the second on.

**Cable**
- Once more than 16 × (size + 2) slots have run with no answer from across a stretch, the cable isn't
  called sound. With a retest in that time, that's only tested. Nor is it called sound between a trip
  that the driver has seen and the next retest.
- An end only blames a stretch for a short after tripping twice, each time in a slot in which it
  powered that stretch. It then reports the stretch and never switches power onto it, until there's a
  retest, the other end hears across it, or the same end blames another.
- If the driver's record has each end stopping at its nearest fault, one fault or two are put on the
  right stretches. That the ends do stop there is only tested.

**Lists, noise and crashes**
- Every installed detector is listed once. It's answering exactly when its last answer came in the last
  16 × (size + 2) slots. The list behind each heading of rooms has just those whose status belongs there.
- An answer is sent as pulses of current, one bit at a time. On a silent line, one unbroken run of
  pulses is never an answer. Up to three bits of noise can't change a reading or turn silence into a
  fire, though three can make a lost detector seem to answer. A call has no check, so even one bit of
  noise can hide it.
- A step ends if the line's calls do, and with the simulator as the line, it allocates nothing. The
  driver can't panic, except for the mistakes under "The driver's calls", or after 2^56 slots.

## What's only tested
Tests play generated histories of faults, smoke, dust, noise, resets, modes and wrong counts on
simulated rings of 1 to 255 detectors. They check these:
- A fire's call really is heard, even just after its room is reset, comes back or starts a test. Smoky
  rooms in a mode stop calling in time. The delay after a trip or noise has only fixed tests.
- A short is found and cut out, both halves get power, and every detector that can answer is polled.
- Within 32 × (size + 2) slots, a lone unknown caller is listed, a lone switch that won't close is
  named, and a steady break is named if all is well between it and one end.
- Each correction ends up matching its dust. Every stuck detector that's answering is noticed, and one
  that's mended loses its notice. One burst of noise never lists an address that has no detector.
- The report's text is right, and so are `has_unlocated_short()` and the simulator.

## Working on the package
AGENTS.md says what each file is for, and NOTES.md has the finer rules. Run these from this folder.

| Command | What it does |
|-|-|
| `stet build demo/main.stet -o tmp/demo && tmp/demo` | Plays a bad day on a hotel floor. |
| `stet build bench/main.stet -o tmp/bench && tmp/bench` | Times a day of slots on 255 detectors. The driver alone last took 17 ns a slot, and 570 ns with the simulator. That varies with the machine and its load, from 445 ns to 1 µs so far. |
| `stet prove --thorough && stet test --thorough --scripts` | Proves the claims, and runs the tests and the two scripts below, as CI does. |
| `test/new_program.sh` | Adds the package to a new program, proves its claims there, and checks that both examples above print what's shown. |
| `test/prove_unaided.sh` | Proves every claim with no saved proofs, cache or longer search. |

A program that adds the package doesn't get the saved proofs or your cache. So if either script says
that a claim isn't proved, shorten that proof with a step or a claim on a helper.
