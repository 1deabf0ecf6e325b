// The simulator has no such fault, but a drill can make one.
test "a cut with one shorted stub is one short" {
  short = Condition.faulty([Fault { stretch: 3, kind: :shorted }])
  expect diagnose(:silence_at(3, none), :short_at(3)) == short
  expect diagnose(:short_at(3), :silence_at(3, none)) == short
}

test "shorts are in cable order even if the ends have passed each other" {
  expect diagnose(:short_at(3), :short_at(1))
    == :faulty([Fault { stretch: 1, kind: :shorted }, Fault { stretch: 3, kind: :shorted }])
}
