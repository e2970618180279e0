// Gathers the minutes that need protection into runs, for tonight's plan.

// It includes the minute `from`, and stops short of `until`.
pub data Run { from: Int, until: Int }

pub fn Run.minutes(self) -> Int { @until - @from }

// The clock has cut it short, so nobody knows yet when it would end.
pub fn Run.is_onward(self, now: Int) -> Bool { @until == now }

// Equipment isn't stopped for a shorter break than this.
const shortest_break = 60

// `is_needed` has an entry for each minute since dusk.
pub fn of(is_needed: [Bool]) -> List<Run> {
  var found = List<Run>()
  for minute in 0..is_needed.size {
    if not is_needed[minute] { continue }
    if edit found.last() is some(latest) and minute - latest.until < shortest_break {
      latest.until = minute + 1
    } else {
      found.push(Run { from: minute, until: minute + 1 })
    }
  }

  found
}
