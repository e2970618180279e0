// The runs of a night of 300 minutes, of which just these need protection.
fn spans(needed: [Int]) -> List<(Int, Int)> {
  of(List.filled_by(300, minute => needed.has(minute))).map(run => (run.from, run.until))
}

expect of([]).is_empty() and spans([]).is_empty()

test "a run ends at the first minute outside it" {
  expect spans([0, 1, 2]) == [(0, 3)]
  expect spans([299]) == [(299, 300)]
}

test "runs join if they're 59 minutes apart, and not if they're 60" {
  expect spans([10, 70]) == [(10, 71)]
  expect spans([10, 71]) == [(10, 11), (71, 72)]
}

test "a gap is measured from the end of the run, however long that has grown" {
  expect spans([10, 60, 110, 160, 221]) == [(10, 161), (221, 222)]
}

test "a run is onward only if it reaches the clock" {
  run = Run { from: 10, until: 20 }
  expect run.is_onward(20) and not run.is_onward(21) and run.minutes() == 10
}
