// How soon a fire's call is heard.

import ../simulator { Cable, Noise }
import ../smoke_loop { alarm_slots }
import ../wire
import ./rig { Rig }

test "a fire interrupts polling anywhere on the largest ring, whole or cut" {
  var rig = Rig(255)
  rig.ring.set_cable(100, each(Cable.all))
  rig.run(2000)
  for address in 1..=255 {
    rig.ring.set_smoke(address, 40)
    _ = rig.slots_until_alarm(address, alarm_slots)
    rig.run(address % 3)
  }
}

test "the limit is reached when both ends have just had other calls" {
  var rig = Rig(40)
  rig.ring.set_cable(20, :broken)
  rig.run(400)
  rig.ring.set_smoke(15, 40)
  rig.ring.set_smoke(25, 40)
  rig.run(1)
  rig.ring.set_smoke(10, 40)
  expect rig.slots_until_alarm(10, alarm_slots) == 5
}

test "fires that start together are latched 4 slots apart at most, and again after a reset" {
  var rig = Rig(60)
  rig.ring.set_cable(30, each(Cable.all))
  rig.run(600 + each(0..4))
  fires = [45, 40, 35, 25, 20, 15]
  for address in fires { rig.ring.set_smoke(address, 200) }
  for _ in 0..2 {
    start = rig.driver.slot
    for earlier in 0..fires.size {
      rig.run(start + alarm_slots + 4 * earlier - rig.driver.slot)
      expect rig.alarms().size > earlier
    }

    expect rig.alarms() == fires.sorted()
    rig.run(30)
    rig.driver.reset_alarms()
  }
}

test "a dusty detector doesn't call, so it can't drown out a fire" {
  var rig = Rig(20, 100)
  rig.ring.set_dust(18, 20)
  rig.run(3000)
  rig.ring.set_smoke(18, 39)
  rig.ring.set_smoke(10, 40)
  _ = rig.slots_until_alarm(10, alarm_slots)
  expect rig.alarms() == [10]
}

test "a fire at the new level is heard at any moment while a correction falls" {
  var rig = Rig(20, 40)
  rig.ring.set_dust(3, 4)
  rig.run(400)
  expect rig.driver.status(3).correction == 4
  rig.ring.set_dust(3, 0)
  rig.run(each(0..120))
  rig.ring.set_smoke(3, u8(40 + rig.driver.status(3).correction))
  _ = rig.slots_until_alarm(3, alarm_slots)
}

test "a caller whose answer is lost is asked again" {
  var rig = Rig(40)
  rig.run(402)
  rig.ring.set_smoke(20, 40)
  rig.run(1)
  rig.ring.disturb(Noise { pulses: 1 })
  expect rig.slots_until_alarm(20, alarm_slots) == 3
}

test "a call that's only noise raises no alarm" {
  var rig = Rig.running(4)
  rig.ring.disturb(Noise { pulses: u32(each(1, 4, 5, 255)) << 24 })
  rig.settle()
  expect rig.alarms() == [] and rig.unreachable() == []
}

test "behind a detector that never stops calling, polling goes on and a fire is heard" {
  var rig = Rig.running(10)
  rig.ring.set_health(10, :babbling)
  rig.settle()
  expect rig.alarms() == [] and rig.unreachable() == []
  address = each(1..10)
  rig.ring.set_smoke(address, 40)
  _ = rig.slots_until_alarm(address, alarm_slots + 4)
}

test "on the largest ring, a stuck detector adds no more than 4 slots to a fire" {
  var rig = Rig(255)
  rig.run(2000)
  rig.ring.set_health(255, :babbling)
  rig.run(8)
  for address in [100, 1, 254, 128] {
    rig.ring.set_smoke(address, 40)
    _ = rig.slots_until_alarm(address, alarm_slots + 4)
  }

  rig.ring.set_smoke(255, 40)
  _ = rig.slots_until_alarm(255, alarm_slots)
}

test "a fire that shorts the cable is latched as soon as power gets back to it" {
  var rig = Rig(6)
  rig.run(48 + each(0..12))
  address = each(1..7)
  rig.ring.set_cable(each(0..7), :shorted)
  rig.ring.set_smoke(address, 40)
  _ = rig.slots_until_alarm(address, 2 * 6 + alarm_slots)
}

test "noise just after a reset doesn't leave a detector hushed" {
  var rig = Rig(40)
  rig.ring.set_cable(20, :broken)
  rig.ring.set_smoke(10, 40)
  rig.ring.set_smoke(30, 40)
  rig.run(400 + each(0..2))
  rig.ring.set_smoke(10, 0)
  rig.driver.reset_alarms()
  rig.run(each(0..4))

  // This loses the request that lifts the hushes, and looks like a call from across the break.
  rig.ring.disturb(Noise { request: 1, pulses: rig.call_pulses(30) })
  rig.run(10)
  rig.ring.set_smoke(10, 40)
  _ = rig.slots_until_alarm(10, alarm_slots)
}

test "a break that moves just after a reset doesn't leave a detector hushed" {
  var rig = Rig(30)
  rig.ring.set_cable(10, :broken)
  rig.run(512)
  for address in [9, 17, 28] { rig.ring.set_smoke(address, 200) }
  rig.run(517)
  rig.ring.set_smoke(17, 0)
  for _ in 0..each(1, wire.era_count) { rig.driver.reset_alarms() }
  rig.run(2)
  rig.ring.set_cable(10, :sound)
  rig.ring.set_cable(19, :broken)
  rig.run(1060)
  rig.ring.set_smoke(17, 200)
  _ = rig.slots_until_alarm(17, 5)
}

test "a fire is latched again after every reset, as the eras' numbers wrap round" {
  var rig = Rig.running(20)
  is_full_reset = each(true, false)
  rig.ring.set_smoke(7, 40)
  for _ in 0..wire.era_count + 2 {
    _ = rig.slots_until_alarm(7, alarm_slots)
    rig.run(4)
    expect not rig.ring.is_calling(7)
    if is_full_reset { rig.driver.reset_alarms() } else { rig.driver.reset_alarm(7) }
  }
}

test "detectors that have long been stuck add no more than 4 slots each to a fire" {
  (is_pair, fire) = each((false, 100), (true, 100), (true, 1), (true, 255))
  stuck: List<Int> = if is_pair { [50, 200] } else { [255] }
  var rig = Rig(255)
  rig.run(5000)
  for address in stuck { rig.ring.set_health(address, :babbling) }
  rig.run(5000)
  rig.ring.set_smoke(fire, 200)
  _ = rig.slots_until_alarm(fire, alarm_slots + 4 * stuck.size)
}

test "a caller beyond the driver's count adds no more than 4 slots to a fire" {
  var rig = Rig.miscounted(254, 255)
  if each(true, false) { rig.ring.set_health(255, :babbling) } else { rig.ring.set_smoke(255, 90) }
  rig.run(2000)
  rig.ring.set_smoke(5, 90)
  _ = rig.slots_until_alarm(5, 9)
  rig.run(100)
  for _ in 100..=607 {
    var later = copy rig
    later.ring.set_smoke(10, 90)
    _ = later.slots_until_alarm(10, 9)
    rig.run(1)
  }
}
