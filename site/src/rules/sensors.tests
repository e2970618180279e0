import ./logbook { Logbook }

fn reading(at: Minute, buds: Int, block: Block = :walnut) -> Reading {
  Reading { at, block, buds, aloft: 30, open: buds }
}

fn temperatures(readings: [Reading], now: Minute) -> Text {
  standing = by_minute(Logbook(readings: readings).readings, :walnut, now)
  standing.map(found => found.map(known => "{known.buds}") else "?").join("")
}

test "a reading stands for five minutes, and then the sensor is silent until its next" {
  expect temperatures([reading(2, 7), reading(10, 4)], 12) == "??77777???444"
}

test "the newest reading stands, whatever order they were filed in" {
  expect temperatures([reading(3, 2), reading(0, 1)], 8) == "11122222?"
}

test "of two readings in one minute, the one that was filed last stands" {
  expect temperatures([reading(2, 3), reading(2, 1), reading(0, 9)], 3) == "9911"
  expect temperatures([reading(2, 1), reading(2, 3), reading(0, 9)], 3) == "9933"
}

test "neither another block's reading nor a later one fills a gap" {
  expect temperatures([reading(0, 1, block: :ridge), reading(9, 2)], 3) == "????"
}

expect temperatures([], 0) == "?"
