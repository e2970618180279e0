import ./buds { Condition }
import ./logbook { Note, Reading, Switch }
import ./nights { reports }

// Walnut's limit is −1.1°.
fn walnut_at(now: Minute) -> Track {
  readings = reports(:walnut, [5, -5, -14, none, -21, -3], lift: 10)
  switches = [Switch { at: 27, block: :walnut, change: :start(0) }]
  replay(Logbook(readings: readings, switches: switches), now).track(:walnut)
}

test "each elapsed minute is counted under one condition" {
  walnut = walnut_at(29)
  expect Condition.all.map(condition => walnut.minutes(condition)) == [10, 9, 5, 5]
  expect walnut.cold() == 5 * 3 + 5 * 10
  expect track.coldest(walnut.samples)?.at == 20
}

test "a reading shows at once, but adds no time until its minute is over" {
  walnut = walnut_at(10)
  expect walnut.current().condition == :danger and walnut.has_been(:danger)
  expect (walnut.minutes(:danger), walnut.cold()) == (0, 0)
}

test "equipment gets credit only while it runs and the sensor is heard" {
  walnut = walnut_at(40)
  expect (walnut.running_minutes(), walnut.saved_minutes()) == (13, 3)
}

test "sprinklers are dry from the very minute that the pond is, and fans run on" {
  // At 10 m³ a minute, the pond's 950 last for 95 minutes.
  switches = [
    Switch { at: 0, block: :willow, change: :start(100) },
    Switch { at: 0, block: :walnut, change: :start(0) },
  ]
  snapshot = replay(Logbook(switches: switches), 96)
  expect snapshot.water.levels[94..] == [100, 0, 0]
  expect snapshot.track(:willow).samples[94..].map(sample => sample.activity)
    == [:running, :dry, :dry]
  expect snapshot.track(:walnut).running_minutes() == 96
}

test "with an empty logbook, the whole night is unknown" {
  expect replay(Logbook(), 600).tracks.all(each_track => each_track.minutes(:unknown) == 600)
}

test "later events change nothing" (
  readings: List<Reading>,
  switches: List<Switch>,
  notes: List<Note>,
  now: Minute,
) {
  whole = Logbook(readings: readings, switches: switches, notes: notes)
  so_far = Logbook(
    readings: readings.filter(reading => reading.at <= now),
    switches: switches.filter(switch => switch.at <= now),
    notes: notes.filter(note => note.at <= now),
  )
  expect replay(whole, now) == replay(so_far, now)
}
