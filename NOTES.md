# Notes

## Rules that must always hold
1. An alarm only ends by a full reset or a reset of its own room, whatever happens to the cable.
2. A fire in a room that's in service and that the driver can reach is latched within 5 slots, plus
   at most 8 for each detector that's stuck calling and 4 for each other fire that's calling. That's
   on any size of ring, after any reset, whatever mode any room is or was in, and whether or not the
   callers are within the driver's count. A fire that was held back is timed from its room's return.
   Only noise and loss of power add to it.
3. Dust correction never exceeds its cap and only creeps up, so it can't hide a slow fire.
4. A detector whose correction reaches the cap gets a service notice.
5. Every installed detector is listed as answering or unreachable, and one that has gone quiet
   doesn't stay listed as answering.
6. One short or break costs no detector, and the crew is sent to the right stretch of cable.
7. There's no alarm without a reading of smoke from that room's detector.
8. One burst of noise on a silent line is never an answer or a fire.
9. The cable is never called sound if the driver has seen a trip since the last retest.
10. No room's alarm is held back unless it was put out of service or under test, or for longer than
    was asked, and the report names the room all that time.
11. Neither mode ends a latched alarm or lets a correction grow.
12. A smoky room in either mode counts as a fire that's calling for at most 16 × (size + 2) slots
    after its smoke starts, a reset of either kind, a change in the cable or its power, or any room's
    change of mode or return.
13. A test is passed only by a reading, taken during it, that would be a fire, and that's seen within
    a fire's limit. A test that ends without a pass leaves a notice, which only a later pass clears.
14. Resetting one room never ends another room's alarm.
15. The cable is never called sound once a stretch has stayed broken for the settling time, which is
    32 × (size + 2) slots without noise.
16. An uncounted detector that the driver can hear is listed within the settling time if it's the only
    caller, and stays listed until a full reset. One burst of noise never lists an address that has no
    detector.
17. Smoke that was held back isn't forgotten because its detector went quiet. It shows for as long as
    the room is unreachable and not in alarm, whatever is reset and whatever its mode is by then.
18. A switch that won't close is named within the settling time if it's the only fault on a ring of
    two or more, and changes no cable line. Once nothing has changed for that long, no good one is named.
19. A new program can add the package and prove all its claims, with no saved proofs or cache.

## Other rules
- A stretch is blamed for a short only when powering it has tripped that end alone, twice running.
  An end that's found off before its move just starts again.
- A short is forgotten without a retest if the other end hears a detector across it. Its trips are
  still remembered, so it's then reported as a short that isn't located.
- The line for a short that isn't located comes after any other cable lines.
- A break is reported once two passes in a row stop there, and is taken back by itself when mended.
  One that comes and goes can be put on the wrong stretch until two later passes agree.
- An end that hasn't heard as far as it used to for 16 × (size + 2) slots, and whose passes don't
  agree, has the cable reported as still being checked.
- A stretch that's cut out as shorted counts as shorted until a retest, even if it has since been
  mended or broken. So it isn't good cable, from which a break beyond it has to be named.
- A full reset clears every alarm, even of unreachable detectors.
- A correction grows by one after a whole dust period of higher readings, and never during an alarm.
  The period starts at the first such reading, and starts again if the detector becomes unreachable,
  or comes back from either mode.
- A correction falls by one with each lower reading in a row, from the second on. The poll between
  gives the detector its new level first, so that it calls for any fire.
- While its correction is changing, a detector can call at a reading one short of a fire. That raises
  no alarm, but counts as a fire that's calling in rule 2.
- A service notice clears by itself once cleaning has brought the correction down to half its cap.
- A detector is stuck calling once three of its answers come with its own call, though it had no
  reason to call or had been hushed, and it isn't found quiet in between. The notice clears when it's
  found quiet, which takes one poll, or two if other stuck detectors drown it out.
- A stuck detector isn't named while it's unreachable. When it answers again, it's named until it's
  found quiet.
- Asking again for a test that's running keeps its pass, and leaves no notice. A test that's asked for
  after the last one ended starts out waiting.
- A room that's in alarm can be tested, and passes as any other does.
- The last checked reading that shows smoke as held back may be from before the room's mode began.
  One that was taken in service has had its alarm, so it doesn't show once the room is unreachable.
- When a room that was hushed comes back with no alarm, starts a test, or has its own alarm reset
  while it's in service, fires that are already latched call again until they're hushed. Each counts
  as calling in rule 2 meanwhile.
- An uncounted caller is asked for its reading as any caller is, and is listed if it answers while it's
  still calling. It's then hushed as a latched fire is, and wakes when those do. Its switch is never
  closed.
- A switch is named while both ends' passes stop at its detector, and another detector answers. The
  notice isn't latched, so it goes if a second fault hides that.
