// Laws about several calls. This file is only here for its proofs, and can't be imported.

import ./smoke_loop { Driver, line_shows_fire }
import ./wire { Address, End }

// Whatever the driver is doing, and whatever the other end meets, a fire is latched in five slots.
pub fn fire_is_latched_in_five_slots(edit driver: Driver, end: End, address: Address) {
  require address <= driver.size
  proved require driver.is_powering(end)

  claim if line_shows_fire(end, address, (old driver).status(address).correction) {
    driver.status(address).is_in_alarm
  }

  driver.step()
  driver.step()
  driver.step()
  driver.step()
  driver.step()
}
