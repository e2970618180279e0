// SVG paths for values that change over the night. One unit across is one minute.
import ../rules/clock { night_minutes }
import ../rules/sensors { report_minutes }

// How much of the night's width this many minutes take up.
pub fn percent(minutes: Int) -> F64 { 100.0 * F64(minutes) / F64(night_minutes) }

// A shape that's filled from 0 up to each minute's value. Up is negative, as it is on a screen.
pub fn stepped_area(values: [Int]) -> Text {
  var path = "M0 0", previous = 0
  for minute, value in values {
    if value != previous { path.add("H{minute}V{-value}") }
    previous = value
  }

  path + "H{values.size}V0Z"
}

expect stepped_area([0, 2, 2, 1]) == "M0 0H1V-2H3V-1H4V0Z"
expect stepped_area([]) == "M0 0H0V0Z"

// A line with a corner at each report. It breaks where a value is missing, and never bridges a gap.
pub fn broken_line(values: [Int?]) -> Text {
  var path = ""
  for minute, found in values {
    value = found else continue
    if minute == 0 or values[minute - 1] is none { path.add("M{minute} {-value}") }
    is_last = minute + 1 == values.size or values[minute + 1] is none
    if is_last or minute % report_minutes == 0 { path.add("L{minute} {-value}") }
  }

  path
}

expect broken_line([3, 3, none, none, -1, -2, -2]) == "M0 -3L0 -3L1 -3M4 1L5 2L6 2"
expect broken_line([none]) == ""
