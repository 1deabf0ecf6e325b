# Notes

## Rules that must always hold
1. An alarm only starts with a reading of smoke from that room's detector. It only ends by a full reset
   or a reset of its own room, whatever happens to the cable, to its mode or to any other room.
2. A fire in a room that's in service and that the driver can reach is latched within 5 slots, plus at
   most 4 for each other detector that's calling, whether it has a fire or is stuck. That's on any size
   of ring, after any reset, whatever mode any room is or was in, and whether or not the callers are
   within the driver's count. A fire that was held back is timed from its room's return. Only noise
   and loss of power add to it.
3. A dust correction only creeps up, never grows in either mode and never exceeds its cap, so it can't
   hide a slow fire. One that reaches the cap raises a service notice.
4. Every installed detector is listed as answering or unreachable, and one that has gone quiet
   doesn't stay listed as answering.
5. One short or break costs no detector, and the crew is sent to the right stretch of cable.
6. The cable is never called sound if the driver has seen a trip since the last retest, or once a
   stretch has stayed broken for the settling time, which is 32 × (size + 2) slots without noise.
7. One burst of noise on a silent line is never an answer or a fire, and one burst never lists an
   address that has no detector.
8. No room's alarm is held back unless it was put out of service or under test, or for longer than
   was asked, and the report names the room all that time.
9. Smoke that was held back isn't forgotten because its detector went quiet. It shows for as long as
   the room is unreachable and not in alarm, whatever is reset and whatever its mode is by then.
10. A smoky room in either mode counts as a fire that's calling for at most 16 × (size + 2) slots
    after its smoke starts, a reset of either kind, a change in the cable or its power, or any room's
    change of mode or return.
11. A test is passed only by a reading, taken during it, that would be a fire, and that's seen within
    a fire's limit. A test that ends without a pass leaves a notice, which only a later pass clears.
12. An uncounted detector that the driver can hear is listed within the settling time if it's the only
    caller, and stays listed until a full reset.
13. A switch that won't close is named within the settling time if it's the only fault on a ring of
    two or more, and changes no cable line. Once nothing has changed for that long, no good one is named.
14. A new program can add the package and prove all its claims, with no saved proofs or cache.

## Other rules
- A trip only counts toward blaming a stretch if that end tripped alone, on its own move. An end
  that's found off before its move just starts again.
- A short that's forgotten because the other end heard across it is reported as one that isn't
  located. That line comes after any other cable lines.
- A stretch that's cut out as shorted counts as shorted until a retest, even if it has since been
  mended or broken. So it isn't good cable, from which a break beyond it has to be named.
- A break is reported once two passes in a row stop there. One that comes and goes can be put on the
  wrong stretch until two later passes agree.
- An end that hasn't heard as far as it used to for 16 × (size + 2) slots, and whose passes don't
  agree, has the cable reported as still being checked.
- A detector is hushed when it calls if its alarm is latched, it's out of service, it has passed its
  test or it's listed as unknown, but never while a test of it is waiting. All hushes end at a full
  reset, and when a room that was hushed comes back with no alarm, starts a test, or has its own alarm
  reset while it's in service. Those that call again count in rule 2 until they're hushed again.
- A detector learns that the hushes have ended from a number of 15 bits in every request. To be fooled,
  it would have to keep its power and hear nothing while they ended 32,768 times.
- While its correction is changing, a detector can call at a reading one short of a fire. That raises
  no alarm, but counts as a fire that's calling in rule 2.
- Finding a stuck detector quiet takes one poll, or two if other stuck detectors drown it out. One
  that answers again after being unreachable is named until then.
- A room in either mode is still polled, listed and named if it's stuck, and its correction can fall.
- Asking again for a test that's running keeps its pass, and leaves no notice. A test that's asked for
  after the last one ended starts out waiting. A room that's in alarm passes as any other does.
- The last checked reading that shows smoke as held back may be from before the room's mode began.
- A switch is only named while some other detector answers. The notice isn't latched, so it goes if a
  second fault hides it.
