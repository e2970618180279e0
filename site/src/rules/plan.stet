// Tonight's plan, which shares out the water and the portable fans, highest stake first.
import ./clock { Minute }
import ./estate { Block }
import ./logbook { Logbook }
import ./needs { Need }
import ./replay { Snapshot, replay }
import ./sensors { covers }
import ./settings { Settings }

pub table Protection | label: Str {
  sprinklers         | "Sprinklers"
  fan                | "Fan"
  portable_fan       | "Portable fan"
  candles            | "Candles"
}

pub data Line { need: Need, gets: Protection }

pub fn Line.adds_candles(self) -> Bool { @gets is :fan | :portable_fan and not @need.is_fan_enough }

pub fn Line.keeps_valve_shut(self) -> Bool {
  @need.block.equipment == :sprinklers and @gets != :sprinklers
}

// The water is in tenths of a cubic meter.
pub data Budget { needed: Int, planned: Int, left: Int, short: Int, may_need_more: Bool }

pub data Plan { lines: List<Line>, nothing_needed: List<Block>, budget: Budget }

pub fn make(snapshot: Snapshot, settings: Settings) -> Plan {
  spec dusk_water = settings.dusk_water * 10

  // It never spends what she doesn't have. A watered block is charged for all of its runs.
  claim 0 <= water_given(result.lines) <= dusk_water
  claim fans_given(result.lines) <= settings.portable_fans

  // The blocks that have runs have lines, with their own needs, and the others need nothing.
  claim every line in result.lines {
    not line.need.runs.is_empty()
      and snapshot.tracks.any(track => line.need == needs.of(track, settings.forecast))
  }

  claim every track in snapshot.tracks {
    needs.of(track, settings.forecast).runs.is_empty()
      or result.lines.any(line => line.need == needs.of(track, settings.forecast))
  }

  claim result.nothing_needed
    == snapshot.tracks
      .map(track => needs.of(track, settings.forecast))
      .filter(need => need.runs.is_empty())
      .map(need => need.block)

  claim if snapshot.tracks.map(track => track.block) == Block.all {
    is_ranked(result.lines.map(line => line.need))
  }

  claim is_served_in_turn(result.lines, dusk_water, settings.portable_fans)

  claim result.budget.needed == result.lines.sum(line => line.need.water)
  claim result.budget.planned == water_given(result.lines)
  claim result.budget.planned + result.budget.left == dusk_water
  claim result.budget.short == max(0, result.budget.needed - dusk_water)
  claim result.budget.may_need_more == any line in result.lines {
    line.need.block.equipment == :sprinklers
      and line.need.runs.any(run => run.until == snapshot.now)
  }

  all_needs = snapshot.tracks.map(track => needs.of(track, settings.forecast))
  ranked = by_stake(all_needs)
  water = settings.dusk_water * 10
  lines = share_out(ranked, water, settings.portable_fans)
  Plan {
    lines,
    nothing_needed: all_needs.filter(need => need.runs.is_empty()).map(need => need.block),
    budget: budget_for(lines, water, snapshot.now),
  }
}

fn by_stake(all_needs: [Need]) -> List<Need> {
  claim is_permutation(result, all_needs.filter(need => not need.runs.is_empty()))
  claim if all_needs.map(need => need.block) == Block.all { is_ranked(result) }

  all_needs.filter(need => not need.runs.is_empty()).sorted_by(need => -need.stake)
}

fn share_out(ranked: [Need], water: Int, portable_fans: Int) -> List<Line> {
  proved require water >= 0 and portable_fans >= 0
  claim result.map(line => line.need) == ranked
  claim water_given(result) <= water and fans_given(result) <= portable_fans
  claim is_served_in_turn(result, water, portable_fans)

  var lines = List<Line>(), water_left = water, fans_left = portable_fans
  for need in ranked {
    invariant water_left == water - water_given(lines)
    invariant fans_left == portable_fans - fans_given(lines)

    gets = choose(need, water_left, fans_left)
    if gets == :sprinklers { water_left -= need.water }
    if gets == :portable_fan { fans_left -= 1 }
    lines.push(Line { need, gets })
  }

  lines
}

// Wet buds that lose their water end up colder than dry ones, so a block gets all of it or none.
fn choose(need: Need, water_left: Int, fans_left: Int) -> Protection {
  if need.block.equipment == :sprinklers and need.water <= water_left { return :sprinklers }
  if not need.does_fan_help { return :candles }
  if need.block.equipment == :fan { return :fan }
  if fans_left > 0 { :portable_fan } else { :candles }
}

fn budget_for(lines: [Line], water: Int, now: Int) -> Budget {
  needed = lines.sum(line => line.need.water)
  planned = lines.sum(line => if line.gets == :sprinklers { line.need.water } else { 0 })
  Budget {
    needed,
    planned,
    left: water - planned,
    short: max(0, needed - water),
    may_need_more: lines.any(line => {
      line.need.block.equipment == :sprinklers and line.need.runs.any(run => run.is_onward(now))
    }),
  }
}

spec fn water_given(lines: [Line]) -> Int {
  lines.sum(line => if line.gets == :sprinklers { line.need.water } else { 0 })
}

spec fn fans_given(lines: [Line]) -> Int { lines.count(line => line.gets == :portable_fan) }

// The highest stake is first, ties keep the estate's order, and so no block is there twice.
spec fn is_ranked(ranked: [Need]) -> Bool {
  every later in 0..ranked.size {
    every earlier in 0..later { goes_before(ranked[earlier], ranked[later]) }
  }
}

spec fn goes_before(need: Need, other: Need) -> Bool {
  need.stake > other.stake or (need.stake == other.stake and Int(need.block) < Int(other.block))
}

// Each block gets the first thing that applies, out of what the lines above it have left.
spec fn is_served_in_turn(lines: [Line], water: Int, fans: Int) -> Bool {
  every index, line in lines {
    line.gets == first_that_applies(
      line.need,
      water - water_given(lines[..index]),
      fans - fans_given(lines[..index]),
    )
  }
}

spec fn first_that_applies(need: Need, water_left: Int, fans_left: Int) -> Protection {
  match need.block.equipment {
    :sprinklers if water_left >= need.water => :sprinklers
    :fan if need.does_fan_help => :fan
    _ if fans_left >= 1 and need.does_fan_help => :portable_fan
    else => :candles
  }
}

// The whole way from the logbook to the plan: a minute that was silent, or that would be within a
// degree of the limit or colder, is inside a run on its block's line.
pub proof fn leaves_no_minute_out(
  log: Logbook,
  now: Minute,
  settings: Settings,
  block: Block,
  minute: Int,
) {
  require 0 <= minute < now
  require make(replay(log, now), settings) returns _

  spec heard = replay(log, now).past.readings.last_where(reading => covers(reading, block, minute))
  spec is_known_mild =
    heard is some(reading) and reading.open + settings.forecast > block.stage.limit + 10
  claim is_known_mild or any line in make(replay(log, now), settings).lines {
    line.need.block == block and line.need.runs.any(run => run.from <= minute < run.until)
  }

  spec track = replay(log, now).track(block)
  prove track.block == block and track.now() == now and track.samples[minute].reading == heard
  line_covers_minute(replay(log, now), settings, Int(block), minute)
}

proof fn line_covers_minute(snapshot: Snapshot, settings: Settings, index: Int, minute: Int) {
  require 0 <= index < snapshot.tracks.size and 0 <= minute < snapshot.now
  require make(snapshot, settings) returns _

  spec track = snapshot.tracks[index]
  claim if needs.is_needed_at(minute, track, settings.forecast) {
    any line in make(snapshot, settings).lines {
      line.need.block == track.block and line.need.runs.any(run => run.from <= minute < run.until)
    }
  }
}

// A block either has a line or is said to need nothing, and never both.
pub proof fn accounts_for_every_block(log: Logbook, now: Minute, settings: Settings, block: Block) {
  require make(replay(log, now), settings) returns _

  spec tonight = make(replay(log, now), settings)
  claim tonight.nothing_needed.has(block) != tonight.lines.any(line => line.need.block == block)

  lists_block_once(replay(log, now), settings, block)
}

proof fn lists_block_once(snapshot: Snapshot, settings: Settings, block: Block) {
  require snapshot.tracks.map(track => track.block) == Block.all
  require make(snapshot, settings) returns _

  spec tonight = make(snapshot, settings)
  spec has_runs = not needs.of(snapshot.tracks[Int(block)], settings.forecast).runs.is_empty()
  claim tonight.lines.any(line => line.need.block == block) == has_runs
  claim tonight.nothing_needed.has(block) == not has_runs

  // The prover can do without these steps, but only by a long search.
  spec all_needs = snapshot.tracks.map(track => needs.of(track, settings.forecast))
  prove all_needs[Int(block)].block == block
  prove has_runs or all_needs.filter(need => need.runs.is_empty()).has(all_needs[Int(block)])
}

// Two nights that are the same up to a moment give the same plan at it, whatever follows.
pub proof fn uses_only_the_past(one: Logbook, other: Logbook, now: Minute, settings: Settings) {
  require one.readings.filter(r => r.at <= now) == other.readings.filter(r => r.at <= now)
  require one.switches.filter(s => s.at <= now) == other.switches.filter(s => s.at <= now)
  require one.notes.filter(n => n.at <= now) == other.notes.filter(n => n.at <= now)
  claim make(replay(one, now), settings) == make(replay(other, now), settings)
}
