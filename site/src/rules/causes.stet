// Why a spell happened, going by what the block's equipment was doing in each of its minutes.
import ./estate { Block }
import ./spells { Spell }
import ./track { Sample, Track }

pub table Cause  | label: Str {
  unprotected    | "No protection"
  late_start     | "Late start"
  breakdown      | "Breakdown"
  stopped_early  | "Stopped early"
  dry_pond       | "Pond ran dry"
  weak_inversion | "No warm air aloft"
  catching_up    | "Catching up"
  outmatched     | "Not enough heat"
  silence        | "Silent sensor"
}

// A part of a spell that has one cause. Like a spell, it stops short of `until`.
pub data Finding { block: Block, cause: Cause, from: Int, until: Int }

pub fn Finding.minutes(self, now: Int) -> Int { min(@until, now) - @from }

// Equipment takes about this long to have its full effect.
const warm_up_minutes = 15

fn cause_at(track: Track, minute: Int) -> Cause {
  sample = track.samples[minute]
  reading = sample.reading else return :silence
  earlier = track.samples[..minute]

  // The pond never refills, so a later stop or fault makes no difference to the buds.
  if earlier.any(past => past.activity == :dry) { return :dry_pond }

  match sample.activity {
    :absent => :unprotected
    :failed if earlier.any(past => past.activity == :running) => :breakdown
    :idle | :failed => :late_start
    :stopped => :stopped_early
    :dry => :dry_pond
    :running if track.block.equipment == :fan and reading.has_weak_inversion() => :weak_inversion
    :running if earlier.last_items(warm_up_minutes).any(past => past.activity != :running) =>
      :catching_up
    :running => :outmatched
  }
}

// What has to be so in a minute for this cause to be blamed for it.
spec fn is_borne_out(cause: Cause, track: Track, minute: Int) -> Bool {
  sample = track.samples.get(minute) else return false
  reading = sample.reading else return cause == :silence

  // Once a block's water has run out, neither the crew nor the equipment is to blame.
  if track.samples[..minute].any(past => past.activity == :dry) { return cause == :dry_pond }

  is_starved_fan = track.block.equipment == :fan and reading.aloft - reading.open < 15
  match cause {
    :silence => false
    :unprotected => sample.activity == :absent
    :late_start => sample.activity is :idle | :failed
    :breakdown => sample.activity == :failed
    :stopped_early => sample.activity == :stopped
    :dry_pond => sample.activity == :dry
    :weak_inversion => sample.activity == :running and is_starved_fan
    :catching_up | :outmatched => sample.activity == :running and not is_starved_fan
  }
}

spec fn is_true_of(track: Track, finding: Finding) -> Bool {
  0 <= finding.from < finding.until <= track.samples.size
    and every minute in finding.from..finding.until { is_borne_out(finding.cause, track, minute) }
}

pub fn findings(track: Track, spell: Spell) -> List<Finding> {
  // Every minute of the spell has a cause, and nothing is blamed that wasn't so at the time.
  claim every minute in spell.from..spell.until {
    any finding in result { finding.from <= minute < finding.until }
  }

  claim every finding in result {
    spell.from <= finding.from and finding.until <= spell.until and is_true_of(track, finding)
  }

  // A spell's explanation blames each minute on the same cause as the route does.
  claim every finding in result {
    every minute in finding.from..finding.until { finding.cause == cause_at(track, minute) }
  }

  var found = List<Finding>()
  for minute in spell.from..spell.until {
    invariant (found.last()?.until else spell.from) == minute

    cause = cause_at(track, minute)
    if edit found.last() is some(latest) and latest.cause == cause {
      latest.until = minute + 1
    } else {
      found.push(Finding { block: track.block, cause, from: minute, until: minute + 1 })
    }
  }

  found
}

pub fn blames_pond(track: Track, spell: Spell) -> Bool {
  claim result == any minute in spell.from..spell.until { is_borne_out(:dry_pond, track, minute) }

  findings(track, spell).any(finding => finding.cause == :dry_pond)
}

// The findings for all of a block's cold and silent spells.
pub fn so_far(track: Track) -> List<Finding> {
  spells.troubles(track).flat_map(spell => findings(track, spell))
}

// The cause of each minute of danger or silence, and none for any other minute.
pub fn by_minute(track: Track) -> List<Cause?> {
  claim result.size == track.samples.size
  claim every minute, sample in track.samples {
    (result[minute] is none) == (sample.condition is :safe | :near)
      and if result[minute] is some(cause) {
        cause == cause_at(track, minute) and is_borne_out(cause, track, minute)
      }
  }

  List.filled_by(track.samples.size, minute => {
    if track.samples[minute].condition is :danger | :unknown {
      some(cause_at(track, minute))
    } else {
      none
    }
  })
}
