// What a block's totals mean, stated on the readings alone. Only claims use these, and they share
// no code with the totals that the page works out.
import ./buds { Condition }
import ./clock { Minute }
import ./estate { Block }
import ./logbook { Logbook, Reading }
import ./replay { Snapshot, is_judged_by_latest_reading, replay }
import ./sensors { covers }
import ./track { Track }

// How far the buds were known to be above their own limit during a minute, in tenths of a degree.
pub spec fn margin_at(readings: [Reading], block: Block, minute: Int) -> Int? {
  standing = try readings.last_where(reading => covers(reading, block, minute))
  standing.buds - block.stage.limit
}

spec fn condition_at(readings: [Reading], block: Block, minute: Int) -> Condition {
  margin = margin_at(readings, block, minute) else return :unknown
  if margin > 10 { :safe } else if margin > 0 { :near } else { :danger }
}

pub spec fn silent_minutes(readings: [Reading], block: Block, now: Int) -> Int {
  range_list(0, now).count(minute => margin_at(readings, block, minute) is none)
}

spec fn danger_minutes(readings: [Reading], block: Block, now: Int) -> Int {
  range_list(0, now)
    .count(minute => margin_at(readings, block, minute) is some(margin) and margin <= 0)
}

spec fn safe_minutes(readings: [Reading], block: Block, now: Int) -> Int {
  range_list(0, now)
    .count(minute => margin_at(readings, block, minute) is some(margin) and margin > 10)
}

// Equipment is credited only while it runs, the open air is at or below the limit, and the buds are
// known to be above it.
spec fn saved_minutes(readings: [Reading], track: Track) -> Int {
  range_list(0, track.now()).count(minute => {
    track.samples[minute].activity == :running
      and readings.last_where(reading => covers(reading, track.block, minute)) is some(standing)
      and standing.open <= track.block.stage.limit
      and standing.buds > track.block.stage.limit
  })
}

// A silent minute adds no cold, since none was measured.
pub spec fn cold(readings: [Reading], block: Block, now: Int) -> Int {
  range_list(0, now).sum(minute => max(0, -(margin_at(readings, block, minute) else 0)))
}

// A row's totals are those of its block's readings, over the minutes that have passed.
pub proof fn rows_follow_readings(log: Logbook, now: Minute, block: Block) {
  spec track = replay(log, now).track(block)
  spec readings = replay(log, now).past.readings
  claim track.minutes(:unknown) == silent_minutes(readings, block, now)
  claim track.minutes(:danger) == danger_minutes(readings, block, now)
  claim track.minutes(:safe) == safe_minutes(readings, block, now)
  claim track.cold() == cold(readings, block, now)
  claim track.saved_minutes() == saved_minutes(readings, track)

  // No minute of danger or silence is ever passed off as saved.
  claim track.saved_minutes() + track.minutes(:danger) + track.minutes(:unknown) <= now

  track_follows_readings(track, replay(log, now).past)
}

proof fn track_follows_readings(track: Track, past: Logbook) {
  require is_judged_by_latest_reading(track, past)
  claim track.minutes(:unknown) == silent_minutes(past.readings, track.block, track.now())
  claim track.minutes(:danger) == danger_minutes(past.readings, track.block, track.now())
  claim track.minutes(:safe) == safe_minutes(past.readings, track.block, track.now())
  claim track.cold() == cold(past.readings, track.block, track.now())
  claim track.saved_minutes() == saved_minutes(past.readings, track)
  claim track.saved_minutes() + track.minutes(:danger) + track.minutes(:unknown) <= track.now()
}

// The counts in the top bar and on the timeline never take a silent block for a safe one.
// What this requires of the snapshot is among the claims of `replay`.
pub proof fn counts_follow_readings(snapshot: Snapshot, minute: Minute, condition: Condition) {
  require every track in snapshot.tracks {
    minute < track.samples.size and is_judged_by_latest_reading(track, snapshot.past)
  }

  claim if snapshot.blocks_in(condition, minute) returns count {
    count == snapshot.tracks.count(
      track => condition_at(snapshot.past.readings, track.block, minute) == condition
    )
  }
}
