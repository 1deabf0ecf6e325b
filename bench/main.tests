test "the recording answers for every detector" {
  var driver = Driver(max_detectors)
  with Line = record() {
    for _ in 0..2 * max_detectors { driver.step() }
  }

  expect driver.statuses().all(status => status.contact == :answering)
}
