import ./logbook { Change, Logbook, Switch }
import ./nights { reports }
import ./replay { replay }

// The causes of a spell that lasts the night's first 100 minutes, each with its length.
fn diagnose(block: Block, changes: [(Int, Change)], inversion: Int = 40) -> Text {
  log = Logbook(
    readings: reports(block, List.filled(21, some(-30)), inversion: inversion),
    switches: changes.map(((at, change)) => Switch { at, block, change }),
  )
  snapshot = replay(log, 100)
  found = findings(snapshot.track(block), spells.of(snapshot.track(block))[0])
  found.map(finding => "{finding.cause.name} {finding.minutes(100)}").join(", ")
}

expect diagnose(:chapel, []) == "unprotected 100"
expect diagnose(:walnut, []) == "late_start 100"

test "a fault is a late start before the fan has run, and a breakdown after" {
  expect diagnose(:walnut, [(5, :fault), (20, :start(0)), (40, :fault)])
    == "late_start 20, catching_up 15, outmatched 5, breakdown 60"
}

test "a weak inversion is blamed only while a fan is running" {
  expect diagnose(:walnut, [(0, :start(0)), (60, :stop)], inversion: 14)
    == "weak_inversion 60, stopped_early 40"
  expect diagnose(:walnut, [(0, :start(0))], inversion: 15) == "outmatched 100"
  expect diagnose(:millrace, [(0, :start(1))], inversion: 0) == "outmatched 100"
}

test "the pond is blamed from the minute that it's empty" {
  expect diagnose(:millrace, [(0, :start(100))]) == "outmatched 95, dry_pond 5"
}

test "shutting off sprinklers that have run dry isn't stopping early" {
  expect diagnose(:millrace, [(0, :start(100)), (97, :stop)]) == "outmatched 95, dry_pond 5"
}
