// The pond, and the water that the sprinklers have taken from it.
import ./clock { Minute, night_minutes }
import ./equipment { flow }
import ./estate { Block }
import ./logbook { Switch }

// Water is in tenths of a cubic meter.
pub type Pond {
  pub readonly full: Size,
  pub readonly level: Size,
  sprinkled: Map<Block, Int> = Map(),
}
  // The pond has dropped by exactly what the blocks have been given.
  claim @full - @level == @sprinkled.values().sum()
  claim @full - @level == Block.all.sum(block => @sprinkled.get(block) else 0)
  claim every _, given in @sprinkled { 0 <= given <= @full - @level }

pub fn Pond.drawdown(self) -> Int {
  // The ledger's total agrees with both the gauge and the ledger's own lines.
  claim result + @level == @full
  claim result == Block.all.sum(block => @sprinkled_on(block))

  @full - @level
}

pub fn Pond.sprinkled_on(self, block: Block) -> Int { @sprinkled.get(block) else 0 }

// A block gets what it asks for, or else all that's left.
fn Pond.sprinkle(edit self, block: Block, asked: Size) {
  claim @full == old @full and @level == max(0, old @level - asked)
  claim @sprinkled_on(block) == old @sprinkled_on(block) + (old @level - @level)
  claim every other: Block {
    other == block or @sprinkled_on(other) == old @sprinkled_on(other)
  }

  given = min(asked, @level)
  if given == 0 { return }
  @level -= given
  @sprinkled.get_or_insert(block, 0) += given
  proof sum_differs_at(
    Block.all,
    Int(block),
    other => @sprinkled.get(other) else 0,
    other => (old @sprinkled).get(other) else 0,
  )
}

// The water that all the open sprinklers ask for during one minute.
pub spec fn demand(switches: [Switch], minute: Int) -> Int {
  Block.all.sum(block => flow(switches, block, minute))
}

// The blocks are served in the estate's order, so this much is drawn before a block's turn.
fn asked_ahead(switches: [Switch], block: Block, minute: Int) -> Int {
  claim 0 <= result <= demand(switches, minute) - flow(switches, block, minute)

  Block.all[..Int(block)].sum(other => Int(flow(switches, other, minute)))
}

// What a block gets during a minute that begins with the pond at `level`.
spec fn share(level: Int, switches: [Switch], block: Block, minute: Int) -> Int {
  min(flow(switches, block, minute), max(0, level - asked_ahead(switches, block, minute)))
}

fn Pond.run_minute(edit self, switches: [Switch], minute: Minute) {
  claim @full == old @full and @level == max(0, old @level - demand(switches, minute))
  claim every block: Block {
    @sprinkled_on(block) == old @sprinkled_on(block) + share(old @level, switches, block, minute)
  }

  for turn, block in Block.all {
    invariant @full == old @full
    invariant @level
      == max(0, old @level - Block.all[..turn].sum(other => flow(switches, other, minute)))
    invariant every other: Block {
      @sprinkled_on(other) - old @sprinkled_on(other)
        == if Int(other) < turn { share(old @level, switches, other, minute) } else { 0 }
    }

    @sprinkle(block, flow(switches, block, minute))
  }
}

// `levels` has the pond's level at each minute, and ends with the present one.
pub data Water { pond: Pond, levels: List<Int> }

// The level is down by all that was asked for before `now`, or else the pond is empty.
spec fn level_at(full: Int, switches: [Switch], now: Int) -> Int {
  max(0, full - range_list(0, now).sum(minute => demand(switches, minute)))
}

// Until the pond is empty, each block has had just what its own sprinklers asked for.
spec fn matches_sprinklers(pond: Pond, switches: [Switch], now: Int) -> Bool {
  pond.level == level_at(pond.full, switches, now) and every block: Block {
    pond.level == 0
      or pond.sprinkled_on(block) == range_list(0, now).sum(minute => flow(switches, block, minute))
  }
}

// Each block has had its share of every minute, including the one in which the pond ran dry.
spec fn is_shared_in_order(pond: Pond, switches: [Switch], now: Int) -> Bool {
  every block: Block {
    pond.sprinkled_on(block) == range_list(0, now)
      .sum(minute => share(level_at(pond.full, switches, minute), switches, block, minute))
  }
}

pub fn water_at(full: Size, switches: [Switch], now: Minute) -> Water {
  claim never panics
  claim result.pond.full == full and matches_sprinklers(result.pond, switches, now)
  claim result.levels.size == now + 1 and result.levels[now] == result.pond.level
  claim every minute, level in result.levels { level == level_at(full, switches, minute) }
  claim is_shared_in_order(result.pond, switches, now)

  var pond = Pond { full, level: full }, levels: List<Int> = [full]
  for minute in 0..now {
    // The prover can find this by itself, but only by a long search.
    invariant pond.full == full and matches_sprinklers(pond, switches, minute)
    invariant is_shared_in_order(pond, switches, minute)
    invariant levels.size == minute + 1
    invariant every earlier, level in levels { level == level_at(full, switches, earlier) }

    pond.run_minute(switches, minute)
    levels.push(pond.level)
  }

  Water { pond, levels }
}

// Whether any water is left when this block's turn comes, in a minute that has been reached.
pub fn Water.reaches(self, switches: [Switch], block: Block, minute: Int) -> Bool {
  @levels[minute] > asked_ahead(switches, block, minute)
}

// A minute adds to a block's line in the ledger just if it asks for water and is reached.
pub proof fn ledger_rises_when_reached(
  full: Size,
  switches: [Switch],
  now: Minute,
  block: Block,
  minute: Minute,
) {
  require minute <= now and minute < night_minutes
  require water_at(full, switches, now) returns _
  require water_at(full, switches, minute) returns _
  require water_at(full, switches, minute + 1) returns _

  spec before = water_at(full, switches, minute).pond.sprinkled_on(block)
  spec after = water_at(full, switches, minute + 1).pond.sprinkled_on(block)
  claim (after > before)
    == (flow(switches, block, minute) > 0
      and water_at(full, switches, now).reaches(switches, block, minute))

  prove after == before + share(level_at(full, switches, minute), switches, block, minute)
}

// A minute that asks for more than is left empties the pond.
pub proof fn shortage_empties(full: Size, switches: [Switch], now: Minute, minute: Int) {
  require 0 <= minute < now
  require water_at(full, switches, now) returns _

  spec levels = water_at(full, switches, now).levels
  claim if levels[minute] < demand(switches, minute) { levels[minute + 1] == 0 }
}

pub fn Water.ran_dry_at(self) -> Int? {
  claim (result is none) == not @levels.has(0)
  claim if result is some(minute) { @levels.get(minute) == 0 and not @levels[..minute].has(0) }

  @levels.find(0)
}

// How fast the pond is falling in the present minute.
pub fn Water.outflow(self, switches: [Switch]) -> Int {
  min(@pond.level, Block.all.sum(block => Int(flow(switches, block, @levels.size - 1))))
}

// The minute at which the pond will be empty, if nobody touches a valve.
pub fn Water.dry_by(self, switches: [Switch]) -> Int? {
  spec now = @levels.size - 1
  spec asked = demand(switches, now)
  claim (result is none) == (@pond.level == 0 or asked == 0)
  claim if result is some(dry) { (dry - now - 1) * asked < @pond.level <= (dry - now) * asked }

  outflow = @outflow(switches)
  if outflow == 0 { return none }
  @levels.size - 1 + @pond.level.ceil_div(outflow)
}
