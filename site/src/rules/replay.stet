// The state of the estate at one moment. It's worked out afresh from the logbook each time, so
// nothing can be left over from the moment that was shown before.
import ./buds { Condition }
import ./clock { Minute, night_minutes }
import ./equipment
import ./estate { Block, full_pond }
import ./logbook { Logbook }
import ./pond { Water }
import ./sensors { covers }
import ./track { Sample, Track }

pub type Snapshot {
  pub readonly now: Minute,
  pub readonly past: Logbook,
  pub readonly water: Water,
  pub readonly tracks: List<Track>,
}
  // No snapshot holds anything from after its own moment.
  claim ends_by(@past, @now)
  claim @water.levels.size == @now + 1
  claim every track in @tracks { track.samples.size == @now + 1 }

spec fn ends_by(log: Logbook, now: Minute) -> Bool {
  log.readings.all(reading => reading.at <= now)
    and log.switches.all(switch => switch.at <= now)
    and log.notes.all(note => note.at <= now)
}

pub fn Snapshot.track(self, block: Block) -> read Track { @tracks[Int(block)] }

pub fn replay(log: Logbook, now: Minute) -> Snapshot {
  claim never panics
  claim terminates
  claim result.now == now and result.past == log.until(now)
  claim result.water == pond.water_at(full_pond, result.past.switches, now)
  claim result.tracks.map(track => track.block) == Block.all
  claim every block: Block { result.track(block).block == block }
  claim every track in result.tracks { track.now() == now }
  claim every track in result.tracks { is_unknown_just_when_silent(track, result.past) }
  claim every track in result.tracks { is_judged_by_latest_reading(track, result.past) }
  claim every track in result.tracks { follows_switches(track, result.past, result.water) }

  snapshot_of(log.until(now), now)
}

spec fn is_unknown_just_when_silent(track: Track, past: Logbook) -> Bool {
  every minute, sample in track.samples {
    (sample.condition == :unknown) == not past.readings.any(r => covers(r, track.block, minute))
  }
}

pub spec fn is_judged_by_latest_reading(track: Track, past: Logbook) -> Bool {
  every minute, sample in track.samples {
    sample.reading == past.readings.last_where(r => covers(r, track.block, minute))
      and sample.condition == track.block.stage.judge(sample.reading?.buds)
  }
}

spec fn follows_switches(track: Track, past: Logbook, water: Water) -> Bool {
  every minute, sample in track.samples {
    sample.activity == equipment.activity(
      past.switches,
      track.block,
      minute,
      water.reaches(past.switches, track.block, minute),
    )
  }
}

// A row never says "Water on" over an empty pond, or "No water" over one that outlasts the minute.
// If it says anything else, its block asks for none.
pub proof fn rows_agree_with_pond(log: Logbook, now: Minute, block: Block, minute: Minute) {
  require minute <= now and block.equipment == :sprinklers
  claim if replay(log, now) returns snapshot {
    match snapshot.track(block).samples[minute].activity {
      :running => snapshot.water.levels[minute] > 0
      :dry => snapshot.water.levels[minute] < pond.demand(snapshot.past.switches, minute)
      else => equipment.flow(snapshot.past.switches, block, minute) == 0
    }
  }
}

// The pond is empty by the end of any minute in which a row says "No water".
pub proof fn dry_row_means_empty_pond(log: Logbook, now: Minute, block: Block, minute: Int) {
  require 0 <= minute < now
  claim if replay(log, now).track(block).samples[minute].activity == :dry {
    replay(log, now).water.levels[minute + 1] == 0
  }

  pond.shortage_empties(full_pond, replay(log, now).past.switches, now, minute)
}

// Sprinklers are shown as running in exactly the minutes that add to their line in the ledger.
pub proof fn rows_agree_with_ledger(log: Logbook, now: Minute, block: Block, minute: Minute) {
  require minute <= now and minute < night_minutes and block.equipment == :sprinklers
  require pond.water_at(full_pond, replay(log, now).past.switches, minute) returns _
  require pond.water_at(full_pond, replay(log, now).past.switches, minute + 1) returns _

  spec switches = replay(log, now).past.switches
  spec before = pond.water_at(full_pond, switches, minute).pond.sprinkled_on(block)
  spec after = pond.water_at(full_pond, switches, minute + 1).pond.sprinkled_on(block)
  claim (replay(log, now).track(block).samples[minute].activity == :running) == (after > before)

  pond.ledger_rises_when_reached(full_pond, switches, now, block, minute)
}

// Two nights that are the same up to a moment give the same snapshot of it, whatever follows.
pub proof fn ignores_the_future(one: Logbook, other: Logbook, now: Minute) {
  require one.readings.filter(r => r.at <= now) == other.readings.filter(r => r.at <= now)
  require one.switches.filter(s => s.at <= now) == other.switches.filter(s => s.at <= now)
  require one.notes.filter(n => n.at <= now) == other.notes.filter(n => n.at <= now)
  claim replay(one, now) == replay(other, now)
}

fn snapshot_of(take past: Logbook, now: Minute) -> Snapshot {
  proved require ends_by(past, now)

  water = pond.water_at(full_pond, past.switches, now)
  tracks = Block.all.map(block => track_of(past, water, block, now))
  Snapshot { now, past, water, tracks }
}

fn track_of(past: Logbook, water: Water, block: Block, now: Minute) -> Track {
  require water.levels.size == now + 1

  readings = sensors.by_minute(past.readings, block, now)
  samples = List.filled_by(now + 1, minute => Sample {
    reading: readings[minute],
    condition: block.stage.judge(readings[minute]?.buds),
    activity: equipment.activity(
      past.switches,
      block,
      minute,
      water.reaches(past.switches, block, minute),
    ),
  })

  Track { block, samples }
}

// How many blocks were in this condition at a minute that has been reached.
pub fn Snapshot.blocks_in(self, condition: Condition, minute: Int) -> Int {
  @tracks.count(track => track.samples[minute].condition == condition)
}
