// Why a spell happened, going by what the block's equipment was doing in each of its minutes.
import ./equipment { Activity }
import ./estate { Block }
import ./spells { Spell }
import ./track { Track }

pub table Cause  | label: Str {
  unprotected    | "No protection"
  late_start     | "Late start"
  breakdown      | "Breakdown"
  stopped_early  | "Stopped early"
  dry_pond       | "Pond ran dry"
  weak_inversion | "No warm air aloft"
  outmatched     | "Not enough heat"
  silence        | "Silent sensor"
}

// A part of a spell that has one cause. Like a spell, it stops short of `until`.
pub data Finding { block: Block, cause: Cause, from: Int, until: Int }

pub fn Finding.minutes(self, now: Int) -> Int { min(@until, now) - @from }

// Equipment that fails before it has ever run is late, and hasn't broken down.
table blame(activity: Activity, has_run: Bool, is_fan_starved: Bool) -> Cause {
  :absent  | _     | _     => :unprotected
  :idle    | _     | _     => :late_start
  :failed  | false | _     => :late_start
  :failed  | true  | _     => :breakdown
  :stopped | _     | _     => :stopped_early
  :dry     | _     | _     => :dry_pond
  :running | _     | true  => :weak_inversion
  :running | _     | false => :outmatched
}

fn cause_at(track: Track, minute: Int) -> Cause {
  sample = track.samples[minute]
  reading = sample.reading else return :silence
  has_run = track.first_ran_at() is some(start) and start < minute
  blame(sample.activity, has_run, track.block.equipment == :fan and reading.has_weak_inversion())
}

pub fn findings(track: Track, spell: Spell) -> List<Finding> {
  var found = List<Finding>()
  for minute in spell.from..spell.until {
    cause = cause_at(track, minute)
    if edit found.last() is some(latest) and latest.cause == cause {
      latest.until = minute + 1
    } else {
      found.push(Finding { block: track.block, cause, from: minute, until: minute + 1 })
    }
  }

  found
}
