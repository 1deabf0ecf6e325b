# Reviews
Both reviews' bugs have since been fixed, as have the first one's gap 5 and the second one's gaps 1
and 2.

## 2027-01-09, at 21b813b

### What was tried
A separate program added the package and drove the simulator. It played 15,000 random histories on 1
to 255 detectors, with cable faults, failed and stuck detectors, smoke, dust, light noise, both modes
and both resets. Once each had settled, the lists, the faults, the time left and a fresh fire's limit
were all right. It also tried slow fires, a short that flickers at 236 beats, a burst of noise over
every real answer of 25 to 45, a restart, breaks that come and go, and the gaps below.

Detector 1 is room 101, and a slot is 10 ms.

### Bugs
**1. A cut cable is called sound for as long as a joint elsewhere is loose.**

*Input.* 20 detectors. Run 500 slots, and break stretch 5 for good. Then, 36,000 times over, which is
an hour: break stretch 15, run 1, mend stretch 15, and run 9.

*Right answer.* A cable line for the stretch between 105 and 106, and never `Cable: sound` beyond the
first few passes. Nothing has crossed that stretch for an hour, and every pass from end A stops there.
SPEC.md has the crew told which stretch has failed, and NOTES.md says "A break is reported once two
passes in a row stop there". Its allowance is for the break that comes and goes, and this one doesn't.

*What it did.* `cable_condition()` was `:sound` in every slot of the hour, and stayed so after a
retest. The whole report was:
```text
Cable: sound
Unreachable: 106, 107, 108, 109, 110
Answering: 101, 102, 103, 104, 105, 111, 112, 113, 114, 115, 116, 117, 118, 119, 120
```
So five rooms have no cover, and the crew is told that the cable isn't why. Smoke of 200 in 106 raised
no alarm until the joint was left still, when `Cable: broken between 105 and 106` appeared too.

It needs no special beat. On 255 detectors, with stretch 50 cut and stretch 200 opening for one slot
in every 10, 20, … or 300, the cable was sound for all of the 10 minutes that each was run. With the
joint opening at random, about once a second, it was sound for 4 minutes in the median of 21 runs, and
for 23 at worst.

### Gaps, for the owner to decide
Each was seen. All are named in README.md or NOTES.md, or follow from them, and could hurt a user.
1. **A break that comes and goes may never be reported.** On 20 detectors, stretch 10 was broken for 9
   slots in every 10, and the cable was sound for the whole hour. So was it on 255, with stretch 100
   broken for 4 s in every 14, a hundred times. A short that comes and goes is remembered. Should a
   break be? Even a steady one is called sound for up to 15 s on 255 detectors.
2. **After a short has gone, one break loses rooms until a retest.** On 8 detectors, short stretch 2,
   mend it, and break stretch 6. A fire in 104 had no alarm an hour later, and had one 5 slots after a
   retest. The report lists 103 to 106 as unreachable, but doesn't suggest a retest.
3. **A new driver forgets a fire that it can't reach.** With 105 in alarm behind two breaks, replacing
   the driver took 105 off the `FIRE` line with no reset. A program has no way to save that.
4. **A new driver on a ring that kept its power can miss rule 2 in its first pass.** On 255 detectors
   whose corrections were 20, replace the driver, run 4, clean one and give it smoke of 45. Its alarm
   took up to 253 slots, and not 5.
5. **A held-back fire that destroys its detector leaves no sign of smoke.** Take 103 out of service
   for 6,000, give it smoke of 200, run 100 and make it dead. After its time is up, the report has
   only two cable lines and the lists of who answers.
6. **Jammed call windows get every detector condemned.** With pulses 0xff000000 in every slot, all 6,
   or all 255, were listed as `Stuck calling, needs replacing`. With one window jammed, as by
   0x80000000, none was and the cable was sound, but a fire on 255 detectors took up to 523 slots.
7. **Heavy dust is a fire, and never `Needs cleaning`.** Dust of 45 that arrives while a room is out
   of service raises an alarm on its return, and again after a reset. A day later it had no notice.
8. **Three of README.md's rough figures can be passed.** A line of pure noise raised a false alarm
   every 14 minutes over two days, where it says 20. With a break and two stuck detectors, a cleaned
   one took 3.6 minutes to lose its correction, where it says a minute or two. With every second
   detector mute, a fire after a trip waited 4 × size slots, where it says about 2 × size.

## 2027-01-09, second review, at 54f1eb1

The code is as it was for the first review, so that one's bug and gaps still stand.

### What was tried
A separate program added the package, and looked where the first review hadn't. These were all right:
- **While a fault is being found.** 40,000 runs had one short or break, among stuck detectors, fires,
  resets and repeated retests. In no slot was a wrong stretch named or a short called sound, and no
  room was lost.
- **Crowded rings.** 20,000 runs had up to 255 stuck, mute and smoky detectors. No good one was named
  as stuck or lost, every stuck one was named, and the smoky ones stopped calling in time.
- **The largest inputs.** 100,000 resets of a burning room, which take the era's number round three
  times. 255 fires at once. 255 smoky rooms out of service for a day, and coming back together. Times
  far out of range, and odd room names. The demo and the benchmark run too.

It also tried a ring with more detectors than the driver was told of, a restart with notices showing,
and a `Line` of its own with faults that the simulator lacks.

### Bugs
**1. A calling detector that's beyond the driver's count holds up other rooms' fires for up to 5 s.**
It takes a wrong count, as when a room is added to the ring and not to the program.

*Input.* `Driver(254)` on `Ring(255)`. Make detector 255 `:babbling`, and run 2,000 slots. Give 5 smoke
of 90, run until it's latched, which takes 2 slots, and run 100 more. Then give 10 smoke of 90.

*Right answer.* 110 is latched within 9 slots, since one other detector is calling. README.md calls it
proved that a fire is latched "within 5 slots, plus 4 for each other detector that's heard calling,
even one that never stops", so long as an end "hears that fire's call or one that's ahead of it in
every poll". That's so here: the line has no noise or trip, and 255 gives way to earlier calls as it
should. Rule 2 in NOTES.md allows 13. The claim itself only covers callers that the driver counts
(`heard <= size` in `line_shows_fire`), and neither page says so.

*What it did.* 110 took 460 slots. Started at each of the 508 moments of a pass, it took up to 508, and
more than 17 in 491 of them. It still took up to 508 an hour after 105 had been aired, with a full
reset and a retest. Smoke of 90 at 255, in place of babbling, gives the same figures. With `Driver(255)`
on that ring, the worst is 3.

`Driver(20)` on `Ring(21)` takes 40 slots, and its report gives no hint of a caller:
```text
FIRE: 105, 110
Cable: broken between 120 and panel end B
Answering: 101, 102, 103, 104, 105, 106, 107, 108, 109, 110, 111, 112, 113, 114, 115, 116, 117, 118, 119, 120
```

### Gaps, for the owner to decide
Each was seen. Gaps 2, 4 and 5 need a `Line` that wraps the simulator, since it has no such fault.
1. **A fire at a detector beyond the count is never reported.** In the bug above, the driver hears its
   call in nearly every poll, and says only that the last stretch is broken, which it isn't. Should a
   steady call from an unknown address get a line?
2. **A switch that won't close isn't reported, and then one break loses rooms.** On 20 detectors, with
   105's switch never closing, the report after an hour was `Cable: sound` with all answering, though
   neither end could hear past 105. Breaking stretch 15 then lost 106 to 115, and a fire in 110 raised
   no alarm, even after a retest.
3. **A steady short hides a second one that flickers.** On 20 detectors, short stretch 15 for good, and
   short and mend stretch 5 every 20 slots. After two hours and 36,000 trips, 110 to 115 were
   unreachable, and the only cable line was `Cable: shorted between 115 and 116`. That's as specified,
   but it doesn't explain the lost rooms, and the crew has to come twice.
4. **A flicker inside a slot gets a sound stretch cut out,** as README.md warns. On 20 detectors with
   stretch 20 broken, stretch 5 shorted for an instant at the end of every 9th slot, for 10 s. An hour
   later the report had `Cable: shorted between 108 and 109`, and 109 to 120 had no cover. Of the beats
   from 1 to 100, just 9 and 11 did that.
5. **A sensor that reads far below clean air is taken as healthy.** One that read 0 for a day, where
   clean air is 25, was listed as answering with no notice. It could be blind.
6. **A new driver also drops modes and notices.** README.md names only alarms and corrections. A restart
   took away `Test not passed`, `Needs cleaning` and a remembered trip, so the cable was called sound.
   A smoky room with an hour left out of service went straight to `FIRE`.
