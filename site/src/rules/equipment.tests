test "equipment does what its latest switch said" {
  switches = [
    Switch { at: 1, block: :school, change: :start(0) },
    Switch { at: 2, block: :school, change: :fault },
    Switch { at: 3, block: :school, change: :start(0) },
    Switch { at: 4, block: :walnut, change: :stop },
    Switch { at: 5, block: :school, change: :stop },
  ]
  seen = List.filled_by(6, minute => activity(switches, :school, minute, false))
  expect seen == [:idle, :running, :failed, :running, :running, :stopped]
}

test "of two switches in one minute, the one that was filed last holds" {
  start = Switch { at: 3, block: :willow, change: :start(5) }
  fault = Switch { at: 3, block: :willow, change: :fault }
  expect flow(Logbook(switches: [start, fault]).switches, :willow, 3) == 0
  expect flow(Logbook(switches: [fault, start]).switches, :willow, 3) == 5
}

test "open sprinklers are dry once the pond is" {
  switches = [Switch { at: 0, block: :willow, change: :start(5) }]
  expect activity(switches, :willow, 9, true) == :running
  expect activity(switches, :willow, 9, false) == :dry
}

test "sprinklers that start with no flow aren't running" {
  expect activity([Switch { at: 0, block: :willow, change: :start(0) }], :willow, 9, true)
    == :failed
}

expect activity([], :ridge, 0, true) == :absent
