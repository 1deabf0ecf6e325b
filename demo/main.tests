import system { FakeStdout }

test "the demo's fire outlasts the cable that it burns" {
  set_time_limit(120s)
  var stdout = FakeStdout.new()
  with Console = edit stdout { main() }
  expect stdout.out.utf8_lossy().contains("""
    It burns into the cable.
      FIRE: 106
      Cable: shorted between 102 and 103
      Cable: shorted between 106 and 107
      Unreachable: 103, Laundry, 105, 106
      Needs cleaning: Laundry
      Answering: 101, 102, 107, 108
    """)
}
