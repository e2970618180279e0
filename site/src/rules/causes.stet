// Why a spell happened, going by what the block's equipment was doing in each of its minutes.
import ./estate { Block }
import ./spells { Spell }
import ./track { Track }

pub table Cause  | label: Str {
  unprotected    | "No protection"
  late_start     | "Late start"
  breakdown      | "Breakdown"
  stopped_early  | "Stopped early"
  dry_pond       | "Pond ran dry"
  weak_inversion | "No warm air aloft"
  catching_up    | "Catching up"
  outmatched     | "Not enough heat"
  silence        | "Silent sensor"
}

// A part of a spell that has one cause. Like a spell, it stops short of `until`.
pub data Finding { block: Block, cause: Cause, from: Int, until: Int }

pub fn Finding.minutes(self, now: Int) -> Int { min(@until, now) - @from }

// Equipment takes about this long to have its full effect.
const warm_up_minutes = 15

fn cause_at(track: Track, minute: Int) -> Cause {
  sample = track.samples[minute]
  reading = sample.reading else return :silence
  earlier = track.samples[..minute]
  match sample.activity {
    :absent => :unprotected
    :failed if earlier.any(past => past.activity == :running) => :breakdown
    :idle | :failed => :late_start
    :stopped => :stopped_early
    :dry => :dry_pond
    :running if track.block.equipment == :fan and reading.has_weak_inversion() => :weak_inversion
    :running if earlier.last_items(warm_up_minutes).any(past => past.activity != :running) =>
      :catching_up
    :running => :outmatched
  }
}

pub fn findings(track: Track, spell: Spell) -> List<Finding> {
  var found = List<Finding>()
  for minute in spell.from..spell.until {
    cause = cause_at(track, minute)
    if edit found.last() is some(latest) and latest.cause == cause {
      latest.until = minute + 1
    } else {
      found.push(Finding { block: track.block, cause, from: minute, until: minute + 1 })
    }
  }

  found
}

// The findings for all of a block's cold and silent spells.
pub fn so_far(track: Track) -> List<Finding> {
  spells.troubles(track).flat_map(spell => findings(track, spell))
}
