// Which minutes a block's sensor can speak for.
import ./clock { Minute }
import ./estate { Block }
import ./logbook { Reading }

// Sensors report this often. A reading stands until the next one is due, and no longer.
pub const report_minutes = 5

pub spec fn covers(reading: Reading, block: Block, minute: Int) -> Bool {
  reading.block == block and reading.at <= minute < reading.at + 5
}

// The reading that stands at each minute up to `now`, or none while the sensor is silent.
pub fn by_minute(readings: [Reading], block: Block, now: Minute) -> List<Reading?> {
  claim result.size == now + 1
  claim every minute in 0..=now {
    result[minute] == readings.last_where(reading => covers(reading, block, minute))
  }

  var standing: List<Reading?> = List.filled(now + 1, none)
  for reading in readings {
    if reading.block != block { continue }
    for minute in reading.at..min(reading.at + report_minutes, now + 1) {
      standing[minute] = reading
    }
  }

  standing
}
