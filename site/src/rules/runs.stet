// Gathers the minutes that need protection into runs, for tonight's plan.

// It includes the minute `from`, and stops short of `until`.
pub data Run { from: Int, until: Int }

pub fn Run.minutes(self) -> Int { @until - @from }

// The clock has cut it short, so nobody knows yet when it would end.
pub fn Run.is_onward(self, now: Int) -> Bool { @until == now }

// Equipment isn't stopped for a shorter break than this.
const shortest_break = 60

// `is_needed` has an entry for each minute since dusk.
pub fn of(is_needed: [Bool]) -> List<Run> {
  // No minute that needs protection is left out.
  claim every minute, needed in is_needed {
    if needed { result.any(run => run.from <= minute < run.until) }
  }

  claim are_runs_of(result, is_needed)

  var found = List<Run>()
  for minute in 0..is_needed.size {
    if not is_needed[minute] { continue }
    if edit found.last() is some(latest) and minute - latest.until < shortest_break {
      latest.until = minute + 1
    } else {
      found.push(Run { from: minute, until: minute + 1 })
    }
  }

  found
}

// Only one list of runs is like this and also leaves out no minute.
pub spec fn are_runs_of(found: [Run], is_needed: [Bool]) -> Bool {
  found.all(run => is_unbroken(run, is_needed)) and are_an_hour_apart(found)
}

// It begins and ends with minutes that need protection, and has no gap of 60 minutes between them.
spec fn is_unbroken(run: Run, is_needed: [Bool]) -> Bool {
  0 <= run.from < run.until <= is_needed.size
    and is_needed[run.from]
    and is_needed[run.until - 1]
    and every minute in run.from..run.until {
      any next in minute..run.until { is_needed[next] and next - minute < 60 }
    }
}

spec fn are_an_hour_apart(found: [Run]) -> Bool {
  every later in 0..found.size {
    every earlier in 0..later { found[later].from - found[earlier].until >= 60 }
  }
}
