// Which blocks to scout, and in what order.
import ./clock { Minute }
import ./estate { Block }
import ./logbook { Logbook, Reading }
import ./replay { is_judged_by_latest_reading, replay }
import ./totals
import ./track { Track }

// `cold` is what was measured below the limit, in tenths of a degree-minute.
pub data Stop { key block: Block, cold: Int, silent_minutes: Int }

// A silent block may have been freezing. So on the route and in the plan's stakes, each silent
// minute weighs as much as one spent half a degree below the limit.
pub const silent_minute_weight = 5

pub fn Stop.urgency(self) -> Int {
  claim result == @cold + 5 * @silent_minutes

  @cold + silent_minute_weight * @silent_minutes
}

fn stop_for(track: Track) -> Stop {
  Stop { block: track.block, cold: track.cold(), silent_minutes: track.minutes(:unknown) }
}

spec fn was_ever_in_doubt(track: Track) -> Bool {
  any sample in track.samples { sample.condition is not :safe | :near }
}

spec fn describes(stop: Stop, track: Track) -> Bool {
  stop.block == track.block
    and stop.cold == track.cold()
    and stop.silent_minutes == track.minutes(:unknown)
}

pub fn so_far(tracks: [Track]) -> List<Stop> {
  // A block is left off only if it was known to be above its limit in every minute.
  claim every track in tracks {
    if was_ever_in_doubt(track) { result.has(stop_for(track)) }
  }

  claim every stop in result {
    any track in tracks { was_ever_in_doubt(track) and describes(stop, track) }
  }

  claim result.size == tracks.count(was_ever_in_doubt)
  claim every i in 1..result.size { result[i - 1].urgency() >= result[i].urgency() }

  // No block waits behind one that had both less cold and no more silence.
  claim every later in 0..result.size {
    every earlier in 0..later {
      result[earlier].cold >= result[later].cold
        or result[earlier].silent_minutes > result[later].silent_minutes
    }
  }

  // Ties keep the estate's order.
  claim if tracks.map(track => track.block) == Block.all { are_ties_in_estate_order(result) }

  in_doubt = tracks.filter(track => track.has_been(:danger) or track.has_been(:unknown))
  in_doubt.map(stop_for).sorted_by(stop => -stop.urgency())
}

spec fn are_ties_in_estate_order(stops: [Stop]) -> Bool {
  every later in 0..stops.size {
    every earlier in 0..later {
      stops[earlier].urgency() != stops[later].urgency()
        or Int(stops[earlier].block) < Int(stops[later].block)
    }
  }
}

spec fn was_known_above_limit(readings: [Reading], block: Block, now: Int) -> Bool {
  every minute in 0..=now {
    totals.margin_at(readings, block, minute) is some(margin) and margin > 0
  }
}

// The whole way from the logbook to the route: which blocks are on it, and with what figures.
pub proof fn follows_readings(log: Logbook, now: Minute, block: Block) {
  require so_far(replay(log, now).tracks) returns _

  spec stops = so_far(replay(log, now).tracks)
  spec readings = replay(log, now).past.readings

  claim stops.any(stop => stop.block == block) == not was_known_above_limit(readings, block, now)
  claim every stop in stops {
    if stop.block == block {
      stop.cold == totals.cold(readings, block, now)
        and stop.silent_minutes == totals.silent_minutes(readings, block, now)
    }
  }

  totals.rows_follow_readings(log, now, block)
  doubt_follows_readings(replay(log, now).track(block), replay(log, now).past)
}

proof fn doubt_follows_readings(track: Track, past: Logbook) {
  require is_judged_by_latest_reading(track, past)
  claim was_ever_in_doubt(track)
    == not was_known_above_limit(past.readings, track.block, track.now())
}
