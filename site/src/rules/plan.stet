// Tonight's plan, which shares out the water and the portable fans, highest stake first.
import ./estate { Block }
import ./needs { Need }
import ./replay { Snapshot }
import ./settings { Settings }

pub table Protection | label: Str {
  sprinklers         | "Sprinklers"
  fan                | "Fan"
  portable_fan       | "Portable fan"
  candles            | "Candles"
}

pub data Line { need: Need, gets: Protection }

pub fn Line.adds_candles(self) -> Bool { @gets is :fan | :portable_fan and not @need.is_fan_enough }

pub fn Line.keeps_valve_shut(self) -> Bool {
  @need.block.equipment == :sprinklers and @gets != :sprinklers
}

// The water is in tenths of a cubic meter.
pub data Budget { needed: Int, planned: Int, left: Int, short: Int, may_need_more: Bool }

pub data Plan { lines: List<Line>, nothing_needed: List<Block>, budget: Budget }

pub fn make(snapshot: Snapshot, settings: Settings) -> Plan {
  all_needs = snapshot.tracks.map(track => needs.of(track, settings.forecast))
  ranked = all_needs.filter(need => not need.runs.is_empty()).sorted_by(need => -need.stake)
  water = settings.dusk_water * 10
  lines = share_out(ranked, water, settings.portable_fans)
  Plan {
    lines,
    nothing_needed: all_needs.filter(need => need.runs.is_empty()).map(need => need.block),
    budget: budget_for(lines, water, snapshot.now),
  }
}

fn share_out(ranked: [Need], water: Int, portable_fans: Int) -> List<Line> {
  var lines = List<Line>(), water_left = water, fans_left = portable_fans
  for need in ranked {
    gets = choose(need, water_left, fans_left)
    if gets == :sprinklers { water_left -= need.water }
    if gets == :portable_fan { fans_left -= 1 }
    lines.push(Line { need, gets })
  }

  lines
}

// Wet buds that lose their water end up colder than dry ones, so a block gets all of it or none.
fn choose(need: Need, water_left: Int, fans_left: Int) -> Protection {
  if need.block.equipment == :sprinklers and need.water <= water_left { return :sprinklers }
  if not need.does_fan_help { return :candles }
  if need.block.equipment == :fan { return :fan }
  if fans_left > 0 { :portable_fan } else { :candles }
}

fn budget_for(lines: [Line], water: Int, now: Int) -> Budget {
  needed = lines.sum(line => line.need.water)
  planned = lines.sum(line => if line.gets == :sprinklers { line.need.water } else { 0 })
  Budget {
    needed,
    planned,
    left: water - planned,
    short: max(0, needed - water),
    may_need_more: lines.any(line => {
      line.need.block.equipment == :sprinklers and line.need.runs.any(run => run.is_onward(now))
    }),
  }
}
