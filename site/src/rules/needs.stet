// What one block would need tonight, going by last night's open air and the forecast.
import ./buds { near_margin }
import ./estate { Block }
import ./route { silent_minute_weight }
import ./runs { Run }
import ./settings { Forecast }
import ./track { Sample, Track }
import ./units { Flow }

pub data Need {
  block: Block,
  runs: List<Run>,
  stake: Int,  // This is in tenths of a degree-minute.
  silent_minutes: Int,
  water: Int,  // It's what all of the runs would take, in tenths of a cubic meter.
  does_fan_help: Bool,
  is_fan_enough: Bool,
}

table sprinkler_flow(block: Block) -> Flow {
  :millrace   => 11
  :heron_flat => 12
  :willow     => 13
  else        => 0
}

// How far tonight's air would be above the block's limit. It's none while the sensor was silent.
fn margin(sample: Sample, block: Block, forecast: Forecast) -> Int? {
  (try sample.reading).open + forecast - block.stage.limit
}

fn fan_warming(sample: Sample) -> Int {
  reading = sample.reading else return 0
  if reading.has_weak_inversion() { 0 } else { reading.inversion() / 2 }
}

pub fn of(track: Track, forecast: Forecast) -> Need {
  (block, night) = (track.block, track.elapsed())
  found = runs.of(night.map(sample => {
    spare = margin(sample, block, forecast) else return true
    spare <= near_margin
  }))

  Need {
    block,
    runs: found,
    stake: night.sum(sample => {
      spare = margin(sample, block, forecast) else return silent_minute_weight
      max(0, -spare)
    }),
    silent_minutes: night.count(sample => sample.reading is none),
    water: sprinkler_flow(block) * found.sum(run => run.minutes()),
    does_fan_help: found.any(run => {
      night[run.from..run.until].any(sample => fan_warming(sample) > 0)
    }),
    is_fan_enough: found.all(run => {
      night[run.from..run.until].all(sample => {
        margin(sample, block, forecast) is some(spare) and spare + fan_warming(sample) > 0
      })
    }),
  }
}
