// Which minutes a block's sensor can speak for.
import ./clock { Minute }
import ./estate { Block }
import ./logbook { Logbook, Reading }

// Sensors report this often. A reading stands until the next one is due, and no longer.
pub const report_minutes = 5

pub spec fn covers(reading: Reading, block: Block, minute: Int) -> Bool {
  reading.block == block and reading.at <= minute < reading.at + 5
}

// The reading that stands at each minute up to `now`, or none while the sensor is silent.
pub fn by_minute(readings: [Reading], block: Block, now: Minute) -> List<Reading?> {
  claim result.size == now + 1
  claim every minute in 0..=now {
    result[minute] == readings.last_where(reading => covers(reading, block, minute))
  }

  var standing: List<Reading?> = List.filled(now + 1, none)
  for reading in readings {
    if reading.block != block { continue }
    for minute in reading.at..min(reading.at + report_minutes, now + 1) {
      standing[minute] = reading
    }
  }

  standing
}

// The reading that stands is the newest that the block had sent by that minute.
pub proof fn newest_reading_stands(log: Logbook, block: Block, now: Minute, minute: Minute) {
  require minute <= now
  claim if by_minute(log.readings, block, now)[minute] is some(standing) {
    every other in log.readings {
      if other.block == block and other.at <= minute { other.at <= standing.at }
    }
  }
}
