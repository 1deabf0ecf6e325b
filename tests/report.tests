import ../report
import ./rig { Rig }

const rooms: List<Text> = ["101", "102", "Laundry", "104"]

test "before the first slot, nothing is taken to be working" {
  expect report.for_crew(Rig(4).driver, rooms)
    == "Cable: still being checked\nUnreachable: 101, 102, Laundry, 104"
}

test "a stretch is named by what's on each side of it" {
  (stretch, place) =
    each((0, "panel end A and 101"), (2, "102 and Laundry"), (4, "104 and panel end B"))

  var rig = Rig(4)
  rig.ring.set_cable(stretch, :broken)
  rig.settle()
  expect report.for_crew(rig.driver, rooms)
    == "Cable: broken between {place}\nAnswering: 101, 102, Laundry, 104"
}

test "a detector that's stuck calling is named" {
  var rig = Rig(4)
  rig.ring.set_health(3, :babbling)
  rig.settle()
  expect report.for_crew(rig.driver, rooms) == """
    Cable: sound
    Stuck calling, which delays other alarms: Laundry
    Answering: 101, 102, Laundry, 104
    """
}

test "everything at once, with the fire first" {
  var rig = Rig(4, 10)
  rig.ring.set_dust(3, 22)
  rig.ring.set_smoke(2, 90)
  rig.run(400)
  rig.ring.set_cable(1, :shorted)
  rig.ring.set_health(2, :dead)
  rig.settle()
  expect report.for_crew(rig.driver, rooms) == """
    FIRE: 102
    Cable: shorted between 101 and 102
    Cable: broken, or a detector has failed, between 102 and Laundry
    Unreachable: 102
    Needs cleaning: Laundry
    Answering: 101, Laundry, 104
    """
}
