// What a block's totals mean, stated on the readings alone. Only claims use these, and they share
// no code with the totals that the page works out.
import ./clock { Minute }
import ./estate { Block }
import ./logbook { Logbook, Reading }
import ./replay { is_judged_by_latest_reading, replay }
import ./sensors { covers }
import ./track { Track }

// How far the buds were known to be above their own limit during a minute, in tenths of a degree.
pub spec fn margin_at(readings: [Reading], block: Block, minute: Int) -> Int? {
  standing = try readings.last_where(reading => covers(reading, block, minute))
  standing.buds - block.stage.limit
}

pub spec fn silent_minutes(readings: [Reading], block: Block, now: Int) -> Int {
  range_list(0, now).count(minute => margin_at(readings, block, minute) is none)
}

pub spec fn danger_minutes(readings: [Reading], block: Block, now: Int) -> Int {
  range_list(0, now)
    .count(minute => margin_at(readings, block, minute) is some(margin) and margin <= 0)
}

pub spec fn safe_minutes(readings: [Reading], block: Block, now: Int) -> Int {
  range_list(0, now)
    .count(minute => margin_at(readings, block, minute) is some(margin) and margin > 10)
}

// A silent minute adds no cold, since none was measured.
pub spec fn cold(readings: [Reading], block: Block, now: Int) -> Int {
  range_list(0, now).sum(minute => max(0, -(margin_at(readings, block, minute) else 0)))
}

// A row's totals are those of its block's readings, over the minutes that have passed.
pub proof fn rows_follow_readings(log: Logbook, now: Minute, block: Block) {
  spec track = replay(log, now).track(block)
  spec readings = replay(log, now).past.readings
  claim track.minutes(:unknown) == silent_minutes(readings, block, now)
  claim track.minutes(:danger) == danger_minutes(readings, block, now)
  claim track.minutes(:safe) == safe_minutes(readings, block, now)
  claim track.dose() == cold(readings, block, now)

  track_follows_readings(track, replay(log, now).past)
}

proof fn track_follows_readings(track: Track, past: Logbook) {
  require is_judged_by_latest_reading(track, past)
  claim track.minutes(:unknown) == silent_minutes(past.readings, track.block, track.now())
  claim track.minutes(:danger) == danger_minutes(past.readings, track.block, track.now())
  claim track.minutes(:safe) == safe_minutes(past.readings, track.block, track.now())
  claim track.dose() == cold(past.readings, track.block, track.now())
}
