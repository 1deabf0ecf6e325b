// A bad day on one floor of a hotel, with the report that the crew would see after each mishap.

import ../report
import ../simulator { Ring }
import ../smoke_loop { Driver, slots_per_hour }
import ../wire { Line }

const rooms: List<Text> = ["101", "102", "103", "Laundry", "105", "106", "107", "108"]
const laundry = 4
const room_106 = 6

const ten_seconds = 1000

fn run(edit driver: Driver, edit ring: Ring, slots: Int) {
  // In a real panel, a timer would call `step`, and the hardware would provide Line.
  with Line = edit ring {
    for _ in 0..slots { driver.step() }
  }
}

fn show(title: Str, driver: Driver) {
  Console.print(title)
  for line in report.for_crew(driver, rooms).lines() { Console.print("  {line}") }
}

fn main() {
  var driver = Driver(rooms.size), ring = Ring(rooms.size)
  run(edit driver, edit ring, ten_seconds)
  show("The loop is switched on.", driver)

  for hour in 1..=22 {
    ring.set_dust(laundry, u8(hour))
    run(edit driver, edit ring, slots_per_hour)
  }

  show("Lint builds up in the laundry all day.", driver)

  ring.set_cable(2, :shorted)
  run(edit driver, edit ring, ten_seconds)
  show("A decorator puts a nail through the cable.", driver)

  ring.set_smoke(room_106, 90)
  start = driver.slot
  while not driver.has_alarm() { run(edit driver, edit ring, 1) }
  show("A fire starts, and is latched {driver.slot - start} slots later.", driver)

  ring.set_cable(room_106, :shorted)
  run(edit driver, edit ring, ten_seconds)
  show("It burns into the cable.", driver)

  ring.set_smoke(room_106, 0)
  ring.set_dust(laundry, 0)
  ring.set_cable(2, :sound)
  ring.set_cable(room_106, :sound)
  driver.retest_shorts()
  run(edit driver, edit ring, ten_seconds)
  show("The fire is put out, and the crew mends and cleans.", driver)

  driver.reset_alarms()
  run(edit driver, edit ring, ten_seconds)
  show("The alarm is reset.", driver)
}
