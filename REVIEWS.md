# Reviews

## 2027-01-09, at 21b813b

### What was tried
A separate program added the package and drove the simulator. It played 15,000 random histories on 1
to 255 detectors, with cable faults, failed and stuck detectors, smoke, dust, light noise, both modes
and both resets. Once each had settled, the lists, the faults, the time left and a fresh fire's limit
were all right. It also tried slow fires, a short that flickers at 236 beats, a burst of noise over
every real answer of 25 to 45, a restart, breaks that come and go, and the gaps below.

Detector 1 is room 101, and a slot is 10 ms.

### Bugs
**1. A cut cable is called sound for as long as a joint elsewhere is loose.**

*Input.* 20 detectors. Run 500 slots, and break stretch 5 for good. Then, 36,000 times over, which is
an hour: break stretch 15, run 1, mend stretch 15, and run 9.

*Right answer.* A cable line for the stretch between 105 and 106, and never `Cable: sound` beyond the
first few passes. Nothing has crossed that stretch for an hour, and every pass from end A stops there.
SPEC.md has the crew told which stretch has failed, and NOTES.md says "A break is reported once two
passes in a row stop there". Its allowance is for the break that comes and goes, and this one doesn't.

*What it did.* `cable_condition()` was `:sound` in every slot of the hour, and stayed so after a
retest. The whole report was:
```text
Cable: sound
Unreachable: 106, 107, 108, 109, 110
Answering: 101, 102, 103, 104, 105, 111, 112, 113, 114, 115, 116, 117, 118, 119, 120
```
So five rooms have no cover, and the crew is told that the cable isn't why. Smoke of 200 in 106 raised
no alarm until the joint was left still, when `Cable: broken between 105 and 106` appeared too.

It needs no special beat. On 255 detectors, with stretch 50 cut and stretch 200 opening for one slot
in every 10, 20, … or 300, the cable was sound for all of the 10 minutes that each was run. With the
joint opening at random, about once a second, it was sound for 4 minutes in the median of 21 runs, and
for 23 at worst.

### Gaps, for the owner to decide
Each was seen. All are named in README.md or NOTES.md, or follow from them, and could hurt a user.
1. **A break that comes and goes may never be reported.** On 20 detectors, stretch 10 was broken for 9
   slots in every 10, and the cable was sound for the whole hour. So was it on 255, with stretch 100
   broken for 4 s in every 14, a hundred times. A short that comes and goes is remembered. Should a
   break be? Even a steady one is called sound for up to 15 s on 255 detectors.
2. **After a short has gone, one break loses rooms until a retest.** On 8 detectors, short stretch 2,
   mend it, and break stretch 6. A fire in 104 had no alarm an hour later, and had one 5 slots after a
   retest. The report lists 103 to 106 as unreachable, but doesn't suggest a retest.
3. **A new driver forgets a fire that it can't reach.** With 105 in alarm behind two breaks, replacing
   the driver took 105 off the `FIRE` line with no reset. A program has no way to save that.
4. **A new driver on a ring that kept its power can miss rule 2 in its first pass.** On 255 detectors
   whose corrections were 20, replace the driver, run 4, clean one and give it smoke of 45. Its alarm
   took up to 253 slots, and not 5.
5. **A held-back fire that destroys its detector leaves no sign of smoke.** Take 103 out of service
   for 6,000, give it smoke of 200, run 100 and make it dead. After its time is up, the report has
   only two cable lines and the lists of who answers.
6. **Jammed call windows get every detector condemned.** With pulses 0xff000000 in every slot, all 6,
   or all 255, were listed as `Stuck calling, needs replacing`. With one window jammed, as by
   0x80000000, none was and the cable was sound, but a fire on 255 detectors took up to 523 slots.
7. **Heavy dust is a fire, and never `Needs cleaning`.** Dust of 45 that arrives while a room is out
   of service raises an alarm on its return, and again after a reset. A day later it had no notice.
8. **Three of README.md's rough figures can be passed.** A line of pure noise raised a false alarm
   every 14 minutes over two days, where it says 20. With a break and two stuck detectors, a cleaned
   one took 3.6 minutes to lose its correction, where it says a minute or two. With every second
   detector mute, a fire after a trip waited 4 × size slots, where it says about 2 × size.
