# smoke_loop

A driver for a ring of up to 255 smoke detectors, and a simulated ring to run it on. It cuts out
shorted cable, polls from both ends, and corrects for dust without hiding a slow fire. It tells a
maintenance crew which room's detector needs cleaning and which stretch of cable has failed, and lets
them take a room out of service or walk-test it. Its protocol is its own, and it isn't certified for
a real building.

    end A --0-- [1] --1-- [2] --2-- … [n] --n-- end B

Detectors are numbered from 1 in cable order, and stretch k follows detector k.

## Using it
Add the package to your program with `stet add PATH/TO/THIS/FOLDER hotel/smoke_loop`. To confirm
what's proved, run `stet prove deps` there.

```stet
import hotel/smoke_loop { Driver }
import hotel/smoke_loop/report
import hotel/smoke_loop/simulator { Ring }
import hotel/smoke_loop/wire { Line }

fn main() {
  rooms: List<Text> = ["101", "102", "103", "104"]
  var driver = Driver(rooms.size), ring = Ring(rooms.size)
  ring.set_cable(2, :shorted)
  ring.set_smoke(4, 90)
  with Line = edit ring {
    for _ in 0..100 { driver.step() }
  }

  Console.print(report.for_crew(driver, rooms))
}
```
```text
FIRE: 104
Cable: shorted between 102 and 103
Answering: 101, 102, 103, 104
```

| Call | What it does |
|-|-|
| `Driver(size, dust_period)` | Makes a driver. The period defaults to 360,000 slots, an hour at 10 ms a slot. |
| `step()` | Does one slot's work. Call it from a timer, since slots are the driver's only clock. |
| `statuses()`, `status(address)` | Answering or unreachable, the alarm, the dust correction, the service notice, whether it's stuck calling, and `is_switch_stuck_open`. Also its `mode` and `slots_left`, `is_smoke_held_back`, `is_unreachable_after_smoke`, and `has_missed_test` for a test that wasn't passed. |
| `has_alarm()` | Whether any alarm is latched. |
| `unknown_callers()` | The addresses beyond `size` that have been found calling since the last full reset, in rising order. |
| `cable_condition()` | Sound, faulty or still being checked, with the first fault from each end, and any short that's cut out. It's `:tripped` in place of sound while a trip is remembered. |
| `has_unlocated_short()` | Whether a breaker has tripped since the last retest, with no stretch reported as shorted. |
| `reset_alarms()` | Clears every alarm and unknown caller. A detector that still has smoke raises its own again. |
| `reset_alarm(address)` | Clears that room's alarm alone, even if it's unreachable or in either mode. If it still has smoke, it raises its alarm again, or shows as held back. A room with no alarm is left as it is. |
| `retest_shorts()` | Tries shorted stretches again after a repair, and forgets past trips. A mended break needs no call. |
| `take_out_of_service(address, slots)` | Holds back a room's alarm for 1 to 8,640,000 slots, which is a day. Any other time fails with `TimeRefused`, and changes nothing. |
| `put_under_test(address, slots)` | The same, and a reading that would be a fire passes the test. |
| `put_back(address)` | Ends either mode early. |

To drive other hardware, provide the `Line` port in wire.stet, which also describes the frames.
demo/main.stet plays a bad day on a hotel floor. Build it with `stet build demo/main.stet -o tmp/demo`.
bench/main.stet times a day of slots on 255 detectors: about 20 ns a slot for the driver, and 1 µs
with the simulator.

## Building work and walk tests
**Warning: in either mode, a real fire in that room is held back too.** It shows as `Smoke, alarm held
back`, but raises no alarm until the room is back in service. Have someone watch the room, and ask
for no more time than the job needs.

```stet
import hotel/smoke_loop { Driver, slots_per_hour, slots_per_minute }
import hotel/smoke_loop/report
import hotel/smoke_loop/simulator { Ring }
import hotel/smoke_loop/wire { Line }

fn main() {
  rooms: List<Text> = ["101", "102", "103", "104"]
  var driver = Driver(rooms.size), ring = Ring(rooms.size)
  driver.take_out_of_service(3, slots_per_hour)
  for address in [1, 2, 4] { driver.put_under_test(address, 5 * slots_per_minute) }
  ring.set_smoke(3, 90)  // The builders start sanding.
  ring.set_smoke(1, 40)  // The crew gives 101 a puff of test smoke.
  with Line = edit ring {
    for _ in 0..100 { driver.step() }
  }

  driver.put_back(4)
  Console.print(report.for_crew(driver, rooms))
}
```
```text
Smoke, alarm held back: 101, 103
Cable: sound
Out of service: 103 (60 min)
Under test: 101 (passed, 5 min), 102 (waiting, 5 min)
Test not passed: 104
Answering: 101, 102, 103, 104
```

- A room comes back by itself when its time is up, even if it's unreachable. Only a reading after that
  can raise an alarm, and a fire that's still burning is latched within the usual limit.
- If a room becomes unreachable with no alarm, and its last reading was smoke that was held back, it
  shows as `Smoke, then unreachable`. That raises no alarm, outlasts the mode and both resets, and
  goes when the detector answers again.
- Asking again for the same mode replaces the time left, and asking for the other ends the first.
  Resets, retests and cable faults change neither. The report rounds the time up to minutes.
- An alarm that's already latched stays until it's reset. The detector is still polled, listed and
  named if it's stuck. Its correction can fall but not grow, and its dust period starts again when
  it's back.
- A room that passes stays under test, so that the smoke can clear. A test that ends in any way
  without a pass leaves `Test not passed`, which only a later pass clears.

## How it works
- **Shorts.** A short trips the breakers, and every switch that loses power falls open. Each end
  then closes the switches one by one. The switch that trips it twice running stays open, and both
  halves are fed. Every trip is remembered until a retest. If no stretch is blamed, the report says
  `Cable: tripped by a short that isn't located`.
- **Polling.** The ends take turns, and each goes round the whole ring. A break is where both stop.
  Once one has lasted for the settling time, which is 32 × (size + 2) slots without noise, the cable
  isn't called sound, whatever other stretches do. It's named too, if all is well between it and one
  end.
- **Open switches.** If both ends hear a detector and neither hears past it, though others answer, the
  report says `Switch won't close, needs replacing`. When that's the only fault, it's named within the
  settling time, and the cable is still called sound. Replace it soon, since one break then loses rooms.
- **Alarms.** A detector that sees a fire calls during any poll, and is asked in the slot after it's
  heard. Each request says whose call wins, and the last one that was heard goes to the back. So the
  alarm is latched within 5 slots, plus at most 4 for each other detector that's calling, whether it
  has a fire or is stuck, and whether or not the driver counts it. Noise delays that, and after a trip
  a fire waits for power to get back to it: about 2 × size slots at worst, or twice that while others
  are calling.
- **Hushes.** A detector that calls is hushed if its alarm is latched, it's out of service or it has
  passed its test, but never while a test of it is waiting. Every request carries the number of an
  era, and the first one that a detector hears from a new era lets it call again. A new era starts
  at a full reset, and when a detector that was hushed comes back with no alarm, starts a test, or has
  its own alarm reset while it's in service. The number has 15 bits: to be fooled, a detector would
  have to keep its power and hear nothing through 32,768 eras, each with a hush in it.
- **Smoky rooms.** One in either mode counts as a fire that's calling until it's hushed. That takes
  at most 16 × (size + 2) slots from the start of its smoke, a new era, or a change in the cable or
  its power. After that it slows nothing. Fires that are already latched also call again in a new
  era, until they're hushed again.
- **A wrong count.** If a room is added to the ring and not to the program, that shows as a break at
  end B. If its detector calls, smoky or stuck, the report also says `Unknown detector calling: 21`,
  within the settling time if it's the only caller. That raises no alarm, and stays until a full reset.
  Once it's listed, it's hushed as a latched fire is.
- **Dust.** Clean air reads 25, and a fire is 65 plus the detector's correction, whose cap is 20.

## Limits
- One checked reading is enough for an alarm, though heavy noise can pass the check by chance. A line
  that was all noise raised a false alarm about every 20 minutes.
- A short is only retested when the crew asks. They should ask when rooms beyond it are unreachable,
  since a flicker can get a sound stretch cut out.
- If a detector fails just before its mode ends, its held-back smoke has no line in the report until
  the room counts as unreachable. That takes 16 × (size + 2) slots of silence, which is 41 s on 255
  detectors. It then shows as `Smoke, then unreachable`.
- A break that comes and goes may never be reported.
- A switch that won't close may go unnamed if there's a second fault, and always does on a ring of
  one. The cable beside it may then be reported as broken.
- A cleaned detector's correction falls by itself, which takes a minute or two on 255 detectors. A
  fire that starts then needs up to 60 of smoke, and not 40.
- The frames, the levels and the 10 ms slot are the package's own, and follow no maker's protocol or
  fire standard. A stuck detector is taken to give way to an earlier call, as any caller does. One
  that jams the call windows is noise, and fires then wait for their routine polls.
- The driver never closes an uncounted detector's switch, so of several, it may only be able to
  hear the first and the last.
- A new driver starts with no alarms and no corrections. A detector with 40 or more of dust then
  shows as a fire until it's cleaned.

## What's proved
These hold whatever the line does, unless they say otherwise. They're about what the driver sends
and what its calls return. How the detectors behave, and the text of the report, are only tested. A
checked reading is one whose answer passed its 16-bit check.

**Alarms**
- An alarm only ends by a full reset, or by a reset of its own room.
- Resetting one room ends its alarm at once. It changes no other room's status, no correction, notice,
  mode or time left, and nothing that's known of the cable. If the room has no alarm, it changes
  nothing at all.
- An alarm starts exactly when a room that's in service gives a checked reading of at least 65 plus
  its correction. So no correction can hide a reading of 85.
- A fire in a room that's in service is latched within 5 slots, plus 4 for each other address that's
  heard calling, counted or not, even one that never stops, and whatever mode any room is or was in.
  This assumes that one end keeps its power, hears that fire's call or one that's ahead of it at every
  request, and gets an answer when it asks that room, and that each of the room's readings is a fire.
- The driver never tells a detector to call at more than its alarm level. An alarm level only falls
  once the detector has answered a request to call at the lower one.
- It never hushes a counted detector that's in service with no alarm, or whose test is waiting.
- After a hush, a new era starts at a full reset, or as soon as that detector has to be heard again.
  One starts at no other time, and every request carries the current one.
- An address whose call is heard during a routine poll is asked in the next slot, counted or not.
- An address beyond the count is listed exactly when it gives a checked answer together with its own
  call, and only a full reset takes it off the list. Noise in two slots running can pass for the call
  of a detector that's really there.
- A detector is listed as stuck calling once three of its answers have come with a call that it
  shouldn't have made, and never while it's unreachable. The count only starts again when it's found
  quiet. Noise can pass for such a call, and get a good detector listed.

**Out of service and under test**
- A time of 1 to 8,640,000 slots is always taken, and any other is refused and changes nothing. Asking
  for a mode, or putting a room back, changes no alarm, no correction and no other room.
- A room only leaves service when that's asked for, and unless it's asked again or put back, it comes
  back after exactly that many slots. In that time no step starts or ends its alarm. Its correction
  can't grow then, or for a whole dust period after.
- A test is passed exactly by a reading, taken during it, that would be a fire. If the test lasts
  longer than a fire's limit, that's seen within the limit, on the same assumptions.
- A test that ends without a pass leaves a notice, and only a pass clears it.
- Smoke is shown as held back exactly when the room is in either mode, answering and not in alarm, and
  its last checked reading was at a fire's level.
- A room is shown as unreachable after smoke exactly when it's unreachable and not in alarm, and its
  last checked reading was at a fire's level and was taken in either mode.

**Dust**
- A correction never exceeds 20. A service notice starts at 20, and lasts until it's down to 10.
- A correction grows by one only after a whole dust period in which its detector was listed as
  answering, was in service and not in alarm, and gave nothing but higher readings. Over any span of
  time, it gains at most one for each period, plus one.
- Below 20, it does grow at the reading that ends such a period. It falls by one with each lower
  reading in a row, from the second on.

**Cable**

The driver keeps a record of how far round the ring each end can hear, and judges the cable from
that. It's only tested that an end stops at the right place, and that a short is found and cut out at
all. **`Cable: sound` doesn't prove that there's no break.** On 255 detectors, a new one can take 15 s
or more to show, and one that comes and goes may never show.
- Once more than 16 × (size + 2) slots have run in which neither end had a checked answer from across a
  stretch, the cable isn't called sound, whatever else the line did. With a retest in that time, that's
  only tested.
- An end only blames a stretch for a short after tripping twice, each time in a slot in which it
  powered that stretch. On real cable, a short elsewhere could flicker in just those slots.
- Every stretch that an end blames is reported as shorted, and that end never switches power onto it.
- The blame only ends at a retest, when the other end hears a detector across that stretch, or when
  the same end blames another.
- If the record has each end stopping at its nearest fault, one fault or two are put on the right
  stretches, in cable order. A break is only ever put where the record has an end stopping.
- The cable is only called sound if the record has the two ends hearing past each other.
- Once the driver has seen a breaker trip, the cable isn't called sound until a retest.
  `has_unlocated_short()` is only tested.

**Lists**
- Every installed detector is listed once. It's listed as answering exactly when its last checked
  answer came in the last 16 × (size + 2) slots.
- The list behind each heading of the report has just the rooms whose status belongs there, once
  each. Every room is either answering or unreachable.

**The wire and the driver**
- A pulse is a window that's 10 mA or more above the standing current.
- On a silent line, one unbroken run of pulses is never an answer from any address, whatever its
  length and place. Every real answer is still read.
- Noise in up to three windows can't change an answer's reading, or turn silence into a fire. Three
  can turn silence into an answer with no fire, which lists a lost detector as answering for a while.
  Heavier noise can pass the check by chance, and raise a false alarm. A call has no check, so noise
  in even one window can hide it, and delay a fire.
- A step ends if the line's calls do, and makes at most one feed or exchange. With the simulator as
  the line, it allocates nothing.
- The driver can't panic, unless a call fails one of the run-time checks below, or it runs for 2^56
  slots.

## What's only tested
Generated histories mix cable faults, failed and stuck detectors and switches, smoke, dust, noise,
both kinds of reset and retests, on simulated rings of 1 to 255 detectors. Some give the driver too
low a count. Some put rooms in and out of both modes, and compare them with a plain model in every
slot.
- That a fire's call is heard, and the limits under Alarms in "How it works". The weakest possible
  fire is started at each moment of a history, and timed for as long as its detector has power. The
  delay after a trip or noise has only fixed tests.
- That a room's call is heard again once it's reset, comes back or starts a test, and that smoky rooms
  in either mode stop calling in time and aren't named as stuck.
- That once the cable has stopped changing, each end stops at its nearest fault, both halves get
  power, and every detector that can answer is polled.
- That a steady break is never called sound after the settling time, and is named from a good side,
  while other stretches keep breaking or shorting.
- That an uncounted caller is listed in time, and that one burst of noise never lists an address that
  has no detector.
- That a switch that won't close is named in time, and that no good one stays named.
- That each correction ends up matching its dust, that every stuck detector that's answering is
  noticed, and that one that's mended loses its notice.
- That the report's text names the right rooms under each heading and on each side of each fault, and
  gives the minutes left and the line for a short that isn't located.
- The simulator itself.

## What's checked at run time
An address has to be installed, a size or a dust period has to be in range, and the report needs one
room name for each detector. A call that breaks one of these panics.

## Checking that others can add it
A program that adds the package doesn't get proofs/found/ or your cache, so `stet prove` can pass here
and fail there. After a change, run `stet test --scripts`, as CI does. It includes these two scripts,
which you can also run by name from this folder. Each starts with an empty cache.

| Script | What it does |
|-|-|
| `test/new_program.sh` | Adds the package to a new program, runs `stet prove deps` there, and checks that both examples above print what's shown. It takes about 45 s. |
| `test/prove_unaided.sh` | Proves every claim with no saved proofs and no longer search. It takes about 20 s. |

If either says that a claim isn't proved, shorten that proof with a step or a claim on a helper.
`--thorough` would only find it for this folder.
