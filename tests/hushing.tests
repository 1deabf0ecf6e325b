// Smoky rooms in either mode are hushed, so that they don't slow a fire, and are heard again in
// time.

import ../simulator { Cable, Noise }
import ../smoke_loop { alarm_slots }
import ../wire
import ./rig { Rig }

// The largest ring, with its first hundred rooms out of service and full of smoke.
fn with_smoky_floor(cable: Cable = :sound) -> Rig {
  var rig = Rig(255)
  rig.ring.set_cable(50, cable)
  rig.run(5000)
  for address in 1..=100 {
    rig.driver.take_out_of_service(address, 360_000)
    rig.ring.set_smoke(address, 255)
  }

  rig.run(5000)
  rig
}

fn Rig.is_quiet(self) -> Bool {
  @driver.statuses().all(status => not @ring.is_calling(status.address))
}

test "a floor of smoky rooms doesn't slow a fire" {
  var rig = with_smoky_floor(each(Cable.all))
  expect rig.alarms() == [] and rig.stuck() == [] and rig.unreachable() == [] and rig.is_quiet()
  rig.ring.set_smoke(200, 40)
  rig.expect_alarm(200)
}

test "nor does it when its time is renewed, or when the time that it first had runs out" {
  var rig = with_smoky_floor()
  for _ in 0..100 {
    for address in 1..=100 { rig.driver.take_out_of_service(address, 10) }
    rig.driver.put_back(200)
    rig.run(4)
    expect rig.is_quiet()
  }
}

test "when a whole floor comes back at once, a fire in any one of its rooms is latched in time" {
  var rig = with_smoky_floor(each(Cable.all))
  fire = each(1, 50, 51, 100)
  is_early = each(false, true)
  for address in 1..=100 {
    if address != fire { rig.ring.set_smoke(address, 0) }
    if is_early { rig.driver.put_back(address) } else { rig.driver.take_out_of_service(address, 3) }
  }

  if not is_early { rig.run(3) }
  expect rig.alarms() == []
  rig.expect_alarm(fire)
}

type Hush = latched | out_of_service | passed

test "whatever a room was hushed for, a new test of it is passed in time" {
  var rig = Rig.running(60)
  match each(Hush.all) {
    :latched => {}
    :out_of_service => rig.driver.take_out_of_service(30, 6000)
    :passed => rig.driver.put_under_test(30, 6000)
  }

  rig.ring.set_smoke(30, 90)
  rig.run(20)
  expect rig.is_quiet()
  rig.ring.set_smoke(30, 0)
  rig.driver.put_back(30)
  rig.driver.put_under_test(30, 6000)
  rig.run(each(0..4))
  rig.ring.set_smoke(30, 40)
  rig.run(alarm_slots)
  expect rig.driver.status(30).mode == :under_test(:passed)
}

test "rooms that come and go without smoke wake no other detector" {
  var rig = with_smoky_floor()
  rig.ring.set_smoke(150, 90)
  rig.run(20)
  rig.driver.put_under_test(200, 5)
  rig.driver.take_out_of_service(201, 10)
  for _ in 0..20 {
    rig.run(1)
    expect rig.is_quiet()
  }
}

test "resetting a room that has no alarm, or is out of service, wakes no detector" {
  var rig = with_smoky_floor()
  rig.ring.set_smoke(150, 90)
  rig.run(20)
  rig.driver.take_out_of_service(150, 6000)
  rig.driver.reset_alarm(each(1, 150, 200))
  for _ in 0..20 {
    rig.run(1)
    expect rig.is_quiet()
  }
}

test "the fires and smoky rooms that one room's reset wakes are hushed again, and don't change" {
  var rig = with_smoky_floor(each(Cable.all))
  for address in [150, 200] { rig.ring.set_smoke(address, 90) }
  rig.run(20)
  rig.ring.set_smoke(150, 0)
  rig.driver.reset_alarm(150)
  rig.run(16 * (255 + 2))
  expect rig.alarms() == [200] and rig.stuck() == [] and rig.unreachable() == [] and rig.is_quiet()
}

test "a room that comes back while its requests are lost is heard at the first that gets through" {
  var rig = with_smoky_floor()
  for address in 2..=100 { rig.ring.set_smoke(address, 0) }
  rig.driver.put_back(1)
  for _ in 0..each(1, 2, 50) {
    rig.ring.disturb(Noise { request: 1 })
    rig.run(1)
  }

  rig.expect_alarm(1)
}

test "a room is heard in every new test of it, as the eras' numbers wrap round" {
  var rig = Rig.running(20)
  rig.ring.set_smoke(7, 40)
  for _ in 0..wire.era_count + 2 {
    rig.driver.put_under_test(7, 100)
    rig.run(alarm_slots)
    expect rig.driver.status(7).mode == :under_test(:passed) and not rig.ring.is_calling(7)
    rig.driver.put_back(7)
  }
}
