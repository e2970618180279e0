import ./clock { Minute, at }
import ./logbook { Logbook }
import ./nights { reports }
import ./replay { replay }

fn summary(readings: [Reading], now: Minute) -> Text {
  low = so_far(replay(Logbook(readings: readings), now).track(:walnut))
  figure = low.reading.map(reading => "{reading.buds} at {reading.at}") else "?"
  "{figure}, {low.condition.name}{if low.was_silent { ", silent" } else { "" }}"
}

// Walnut's limit is −1.1°.
fn walnut(buds: [Int?], now: Minute) -> Text { summary(reports(:walnut, buds), now) }

test "a reading counts from its own minute, and outlasts warmer ones" {
  buds: List<Int?> = [0, -1, -10, -11, 50]
  expect [4, 5, 14, 15, 24].map(now => walnut(buds, now)) == [
    "0 at 0, safe", "-1 at 5, near", "-10 at 10, near", "-11 at 15, danger", "-11 at 15, danger",
  ]
}

test "a tie goes to the earliest reading" {
  expect walnut([30, 10, 10, 20, 10], 20) == "10 at 5, safe"
}

test "a reading that was replaced in its own minute doesn't count" {
  steady = reports(:walnut, List.filled(61, some(20))).filter(reading => reading.at != at(1, 0))
  cold = Reading { at: at(1, 0), block: :walnut, buds: -30, aloft: 40, open: -30 }
  mild = Reading { ..cold, buds: 10 }
  expect summary(steady + [cold, mild], at(2, 0)) == "10 at 240, safe"
  expect summary(steady + [mild, cold], at(2, 0)) == "-30 at 240, danger"
}

test "a block is never safe from its first silent minute, even once its sensor is back" {
  buds: List<Int?> = [50, none, 40]
  expect [4, 5, 10].map(now => walnut(buds, now))
    == ["50 at 0, safe", "50 at 0, unknown, silent", "40 at 10, unknown, silent"]
}

test "silence hides neither danger nor nearness, before it or after" {
  expect walnut([-20, none], 9) == "-20 at 0, danger, silent"
  expect walnut([none, -20], 9) == "-20 at 5, danger, silent"
  expect walnut([-5, none], 9) == "-5 at 0, near, silent"
  expect walnut([none, -5], 9) == "-5 at 5, near, silent"
}

test "a block that has never reported has no lowest, whatever the others read" {
  expect summary([], 0) == "?, unknown, silent"
  expect summary(reports(:ridge, [-50]), 3) == "?, unknown, silent"
}
