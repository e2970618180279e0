// The state of the estate at one moment. It's worked out afresh from the logbook each time, so
// nothing can be left over from the moment that was shown before.
import ./buds { Condition }
import ./clock { Minute }
import ./equipment
import ./estate { Block, full_pond }
import ./logbook { Logbook }
import ./pond { Water }
import ./sensors { covers }
import ./track { Sample, Track }

// `past` has just the events up to `now`.
pub data Snapshot { now: Minute, past: Logbook, water: Water, tracks: List<Track> }

pub fn Snapshot.track(self, block: Block) -> read Track { @tracks[Int(block)] }

pub fn replay(log: Logbook, now: Minute) -> Snapshot { snapshot_of(log.until(now), now) }

// Two nights that are the same up to a moment give the same snapshot of it, whatever follows.
pub proof fn ignores_the_future(one: Logbook, other: Logbook, now: Minute) {
  require one.readings.filter(r => r.at <= now) == other.readings.filter(r => r.at <= now)
  require one.switches.filter(s => s.at <= now) == other.switches.filter(s => s.at <= now)
  require one.notes.filter(n => n.at <= now) == other.notes.filter(n => n.at <= now)
  claim replay(one, now) == replay(other, now)
}

fn snapshot_of(take past: Logbook, now: Minute) -> Snapshot {
  water = pond.water_at(full_pond, past.switches, now)
  tracks = Block.all.map(block => track_of(past, water.levels, block, now))
  Snapshot { now, past, water, tracks }
}

fn track_of(past: Logbook, pond_levels: [Int], block: Block, now: Minute) -> Track {
  claim result.block == block and result.now() == now

  // A minute is unknown exactly when the block's sensor hadn't reported in the last five.
  claim every minute, sample in result.samples {
    (sample.condition == :unknown) == not past.readings.any(r => covers(r, block, minute))
  }

  // Any other minute is judged by the latest reading, against this block's own stage.
  claim every minute, sample in result.samples {
    sample.condition
      == block.stage.judge(past.readings.last_where(r => covers(r, block, minute))?.buds)
  }

  readings = sensors.by_minute(past.readings, block, now)
  samples = List.filled_by(now + 1, minute => Sample {
    reading: readings[minute],
    condition: block.stage.judge(readings[minute]?.buds),
    activity: equipment.activity(past.switches, block, minute, pond_levels[minute] > 0),
  })

  Track { block, samples }
}

// How many blocks were in this condition at a minute that has been reached.
pub fn Snapshot.blocks_in(self, condition: Condition, minute: Int) -> Int {
  @tracks.count(track => track.samples[minute].condition == condition)
}
