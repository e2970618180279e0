// SVG paths for values that change over the night. One unit across is one minute.
import ../rules/clock { night_minutes }

// How much of the night's width this many minutes take up.
pub fn percent(minutes: Int) -> F64 { 100.0 * F64(minutes) / F64(night_minutes) }

// A shape that's filled from 0 up to each minute's value. Up is negative, as it is on a screen.
pub fn stepped_area(values: [Int]) -> Text {
  var path = "M0 0", previous = 0
  for minute, value in values {
    if value != previous { path.add("H{minute}V{-value}") }
    previous = value
  }

  path + "H{values.size}V0Z"
}

expect stepped_area([0, 2, 2, 1]) == "M0 0H1V-2H3V-1H4V0Z"
expect stepped_area([]) == "M0 0H0V0Z"
