// What one block would need tonight, going by last night's open air and the forecast.
import ./buds { near_margin }
import ./estate { Block }
import ./logbook { Reading }
import ./route { silent_minute_weight }
import ./runs { Run }
import ./settings { Forecast }
import ./track { Sample, Track }

pub data Need {
  block: Block,
  runs: List<Run>,
  stake: Int,  // This is in tenths of a degree-minute.
  silent_minutes: Int,
  water: Int,  // It's what all of the runs would take, in tenths of a cubic meter.
  does_fan_help: Bool,
  is_fan_enough: Bool,
}

// How far tonight's air would be above the block's limit. It's none while the sensor was silent.
fn margin(sample: Sample, block: Block, forecast: Forecast) -> Int? {
  (try sample.reading).open + forecast - block.stage.limit
}

fn fan_warming(sample: Sample) -> Int {
  reading = sample.reading else return 0
  if reading.has_weak_inversion() { 0 } else { reading.inversion() / 2 }
}

pub fn of(track: Track, forecast: Forecast) -> Need {
  claim result.block == track.block
  claim covers_every_need(result.runs, track, forecast)
  claim runs.are_runs_of(result.runs, minutes_of_need(track, forecast))
  claim result.stake == range_list(0, track.now()).sum(minute => weight_at(minute, track, forecast))
  claim result.silent_minutes
    == range_list(0, track.now()).count(minute => heard_at(minute, track) is none)

  // The water is for every minute of every run, and only sprinklers take any.
  claim result.water == flow_of(track.block) * result.runs.sum(run => run.until - run.from)
  claim result.water >= 0
  claim (result.water > 0) == (track.block.equipment == :sprinklers and not result.runs.is_empty())

  claim result.does_fan_help == any run in result.runs {
    any minute in run.from..run.until { warming_at(minute, track) > 0 }
  }

  claim result.is_fan_enough == every run in result.runs {
    every minute in run.from..run.until { is_lifted_clear_at(minute, track, forecast) }
  }

  (block, night) = (track.block, track.elapsed())
  found = runs.of(night.map(sample => {
    spare = margin(sample, block, forecast) else return true
    spare <= near_margin
  }))

  Need {
    block,
    runs: found,
    stake: night.sum(sample => {
      spare = margin(sample, block, forecast) else return silent_minute_weight
      max(0, -spare)
    }),
    silent_minutes: night.count(sample => sample.reading is none),
    water: block.flow * found.sum(run => run.minutes()),
    does_fan_help: found.any(run => {
      night[run.from..run.until].any(sample => fan_warming(sample) > 0)
    }),
    is_fan_enough: found.all(run => {
      night[run.from..run.until].all(sample => {
        margin(sample, block, forecast) is some(spare) and spare + fan_warming(sample) > 0
      })
    }),
  }
}

// The claims use these, which share no arithmetic with the code above.
spec fn heard_at(minute: Int, track: Track) -> Reading? { track.samples.get(minute)?.reading }

pub spec fn is_needed_at(minute: Int, track: Track, forecast: Int) -> Bool {
  heard = heard_at(minute, track) else return true
  heard.open + forecast <= track.block.stage.limit + 10
}

spec fn minutes_of_need(track: Track, forecast: Int) -> [Bool] {
  range_list(0, track.now()).map(minute => is_needed_at(minute, track, forecast))
}

spec fn covers_every_need(found: [Run], track: Track, forecast: Int) -> Bool {
  every minute in 0..track.now() {
    if is_needed_at(minute, track, forecast) { found.any(run => run.from <= minute < run.until) }
  }
}

spec fn weight_at(minute: Int, track: Track, forecast: Int) -> Int {
  heard = heard_at(minute, track) else return 5
  max(0, track.block.stage.limit - (heard.open + forecast))
}

spec fn flow_of(block: Block) -> Int {
  match block {
    :millrace => 11
    :heron_flat => 12
    :willow => 13
    else => 0
  }
}

spec fn warming_at(minute: Int, track: Track) -> Int {
  heard = heard_at(minute, track) else return 0
  if heard.aloft - heard.open >= 15 { (heard.aloft - heard.open) / 2 } else { 0 }
}

spec fn is_lifted_clear_at(minute: Int, track: Track, forecast: Int) -> Bool {
  heard_at(minute, track) is some(heard)
    and heard.open + forecast + warming_at(minute, track) > track.block.stage.limit
}
