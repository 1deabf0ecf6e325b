import ./rig { Rig }

const period = 50

// Returns a rig whose second detector has had this much dust for a long time.
fn dusty(dust: u8) -> Rig {
  var rig = Rig(3, period)
  rig.ring.set_dust(2, dust)
  rig.run(30 * period)
  rig
}

test "the correction follows dust as far as the cap, which raises a service notice" {
  dust = each(0, 1, 19, 20, 21, 39)
  rig = dusty(u8(dust))
  expect rig.driver.statuses().map(status => status.correction) == [0, min(dust, 20), 0]
  expect rig.driver.statuses().map(status => status.needs_service) == [false, dust >= 20, false]
  expect rig.alarms() == []
}

test "a dusty detector needs as much smoke as a clean one" {
  var rig = dusty(15)
  rig.ring.set_smoke(2, 39)
  rig.run(period / 2)
  expect rig.alarms() == []
  rig.ring.set_smoke(2, 40)
  rig.expect_alarm(2, limit: 6)
}

test "however slowly smoke builds up, 60 of it is a fire" {
  (slots_per_step, alarms_at) = each((5, 44), (25, 60), (50, 60), (200, 60))
  var rig = Rig(1, period), smoke: u8 = 0
  while not rig.driver.has_alarm() {
    smoke += 1
    rig.ring.set_smoke(1, smoke)
    rig.run(slots_per_step)
  }

  expect Int(smoke) == alarms_at
  expect rig.driver.status(1).needs_service == (alarms_at == 60)
}

test "smoke that comes and goes isn't taken for dust" {
  var rig = Rig(3, period)
  for _ in 0..10 {
    rig.ring.set_smoke(2, 30)
    rig.run(period - 10)
    expect rig.driver.status(2).correction == 0
    rig.ring.set_smoke(2, 0)
    rig.run(10)
  }
}

test "the correction doesn't grow during an alarm" {
  var rig = Rig(3, period)
  rig.ring.set_smoke(2, 40)
  rig.run(10)
  rig.ring.set_smoke(2, 30)
  rig.run(10 * period)
  expect rig.driver.status(2).correction == 0
}

test "a service notice lasts until the detector is properly clean" {
  var rig = dusty(25)
  rig.driver.reset_alarms()
  rig.ring.set_dust(2, 11)
  rig.run(2 * period)
  expect rig.driver.status(2).correction == 11 and rig.driver.status(2).needs_service
  rig.ring.set_dust(2, 10)
  rig.run(6)
  expect rig.driver.status(2).correction == 10 and not rig.driver.status(2).needs_service
}

test "one stray low reading leaves the correction alone, and each one after it takes one off" {
  var rig = dusty(20)
  rig.ring.set_cable(3, :broken)
  rig.settle()
  rig.ring.set_dust(2, 0)

  // End A now polls this detector once in every 6 slots.
  for polls in 1..=21 {
    rig.run(6)
    expect rig.driver.status(2).correction == 21 - polls
  }
}

test "a correction is kept while its detector is cut off" {
  var rig = dusty(20)
  rig.ring.set_cable(1, :shorted)
  rig.ring.set_cable(2, :shorted)
  rig.settle()
  expect rig.unreachable() == [2]
  expect rig.driver.status(2).correction == 20 and rig.driver.status(2).needs_service
}

test "time that a detector spent cut off doesn't count as a dust period" {
  var rig = Rig(3, period)
  rig.settle()
  rig.ring.set_cable(1, :broken)
  rig.ring.set_cable(2, :broken)
  rig.run(period)
  rig.ring.set_smoke(2, 39)
  rig.ring.set_cable(1, :sound)
  rig.run(period)
  expect rig.driver.status(2).correction == 0
  rig.ring.set_smoke(2, 40)
  rig.expect_alarm(2)
}

test "higher readings on both sides of a silence don't make a dust period" {
  long_period = 200
  var rig = Rig(3, long_period)
  rig.ring.set_dust(2, 5)
  rig.run(long_period - 10)
  rig.ring.set_health(2, :mute)
  rig.run(rig.driver.silence_limit() + 1)
  expect rig.unreachable() == [2]
  rig.ring.set_health(2, :working)
  rig.run(long_period)
  expect rig.driver.status(2).correction == 0
  rig.run(20)
  expect rig.driver.status(2).correction == 1
}

test "a detector that's first heard late starts its dust period then" {
  var rig = Rig(3, period)
  rig.ring.set_health(2, :dead)
  rig.ring.set_dust(2, 5)
  rig.run(3 * period)
  rig.ring.set_health(2, :working)
  rig.run(period)
  expect rig.unreachable() == [] and rig.driver.status(2).correction == 0
}
