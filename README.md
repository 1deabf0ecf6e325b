# smoke_loop

A driver for a ring of up to 255 smoke detectors, and a simulated ring to run it on. It cuts out
shorted cable, polls from both ends, and corrects for dust without hiding a slow fire. It tells a
maintenance crew which room's detector needs cleaning and which stretch of cable has failed. Its
protocol is its own, and it isn't certified for a real building.

    end A --0-- [1] --1-- [2] --2-- … [n] --n-- end B

Detectors are numbered from 1 in cable order, and stretch k follows detector k.

## Using it
Add the package to your program with `stet add PATH/TO/THIS/FOLDER hotel/smoke_loop`.

```stet
import hotel/smoke_loop { Driver }
import hotel/smoke_loop/report
import hotel/smoke_loop/simulator { Ring }
import hotel/smoke_loop/wire { Line }

fn main() {
  rooms: List<Text> = ["101", "102", "103", "104"]
  var driver = Driver(rooms.size), ring = Ring(rooms.size)
  ring.set_cable(2, :shorted)
  ring.set_smoke(4, 90)
  with Line = edit ring {
    for _ in 0..100 { driver.step() }
  }

  Console.print(report.for_crew(driver, rooms))
}
```
```text
FIRE: 104
Cable: shorted between 102 and 103
Answering: 101, 102, 103, 104
```

| Call | What it does |
|-|-|
| `Driver(size, dust_period)` | Makes a driver. The period defaults to 360,000 slots, an hour at 10 ms a slot. |
| `step()` | Does one slot's work. Call it from a timer, since slots are the driver's only clock. |
| `statuses()`, `status(address)` | Answering or unreachable, the alarm, the dust correction and the service notice. |
| `has_alarm()` | Whether any alarm is latched. |
| `cable_condition()` | Sound, faulty or still being checked, with the first fault from each end. |
| `reset_alarms()` | Clears every alarm. A detector that still has smoke raises its own again. |
| `retest_shorts()` | Tries shorted stretches again after a repair. A mended break needs no call. |

To drive other hardware, provide the `Line` port in wire.stet, which also describes the frames.
demo/main.stet plays a bad day on a hotel floor. Build it with `stet build demo/main.stet -o tmp/demo`.
bench/main.stet times a day of slots on 255 detectors: about 20 ns a slot for the driver, and 1 µs
with the simulator.

## How it works
- **Shorts.** A short trips the breakers, and every switch that loses power falls open. Each end
  then closes the switches one by one. The switch that trips it twice running stays open, and both
  halves are fed.
- **Polling.** The ends take turns, and each goes round the whole ring. A break is where both stop.
- **Alarms.** A detector that sees a fire calls during any poll, and is asked in the next slot. The
  alarm is latched within 5 slots, plus 4 for each higher address that's calling too. A trip or noise
  delays that. Below a faulty detector that never stops calling, a fire waits for its routine poll.
- **Dust.** Clean air reads 25, and a fire is 65 plus the detector's correction, whose cap is 20.

## What's proved
These hold whatever the line does, unless they say otherwise.
- Only a reset ends an alarm.
- An alarm starts exactly when a checked reading from that detector is 65 plus its correction or
  more, so a reading of 85 is always a fire.
- A correction never exceeds 20, and a detector at 20 has a service notice. Over any span of time, a
  correction gains at most one for each dust period, plus one.
- Every installed detector is listed once. It's listed as answering exactly when its last checked
  answer came in the last 16 × (size + 2) slots.
- If an end is on and stays on, hears a detector's call, and gets its answer of fire when it asks,
  that alarm is latched within 5 slots. The driver never hushes a detector whose alarm isn't latched.
- An end never feeds, or closes a switch onto, a stretch that it currently blames for a short.
- Noise in up to three of an answer's windows can't change its reading.
- A step ends, and makes at most one feed or exchange. The driver can't panic, unless it's given an
  address that isn't installed or runs for 2^56 slots. It allocates nothing in a step, which is
  checked with the simulator as the line.

## What's only tested
- That the right stretch is blamed, both halves get power, and every detector that can answer is
  polled. Generated faults, repairs and noise are compared with what's true of the simulated ring.
- That a detector with a fire does call, the limit for several fires at once, and the delay after a
  trip.
- That the correction does follow dust up and down, and when a service notice clears.
- Turning currents into pulses, the simulator itself, and the wording of the crew's report.
