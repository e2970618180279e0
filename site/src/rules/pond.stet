// The pond, and the water that the sprinklers have taken from it.
import ./clock { Minute }
import ./equipment { flow }
import ./estate { Block }
import ./logbook { Switch }

// Water is in tenths of a cubic meter.
pub type Pond {
  pub readonly full: Size,
  pub readonly level: Size,
  sprinkled: Map<Block, Int> = Map(),
}
  // The pond has dropped by exactly what the blocks have been given.
  claim @full - @level == @sprinkled.values().sum()

pub fn Pond.drawdown(self) -> Int { @full - @level }

pub fn Pond.sprinkled_on(self, block: Block) -> Int { @sprinkled.get(block) else 0 }

// A block gets what it asks for, or else all that's left.
fn Pond.sprinkle(edit self, block: Block, asked: Size) {
  claim @full == old @full and @level == max(0, old @level - asked)
  claim @sprinkled_on(block) == old @sprinkled_on(block) + (old @level - @level)
  claim every other: Block {
    other == block or @sprinkled_on(other) == old @sprinkled_on(other)
  }

  given = min(asked, @level)
  if given == 0 { return }
  @level -= given
  @sprinkled.get_or_insert(block, 0) += given
}

// The water that all the open sprinklers ask for during one minute.
spec fn demand(switches: [Switch], minute: Int) -> Int {
  Block.all.sum(block => flow(switches, block, minute))
}

fn Pond.run_minute(edit self, switches: [Switch], minute: Minute) {
  claim @full == old @full and @level == max(0, old @level - demand(switches, minute))
  claim every block: Block {
    @level == 0 or @sprinkled_on(block) == old @sprinkled_on(block) + flow(switches, block, minute)
  }

  for block in Block.all { @sprinkle(block, flow(switches, block, minute)) }
}

// `levels` has the pond's level at each minute, and ends with the present one.
pub data Water { pond: Pond, levels: List<Int> }

// The level is down by all that was asked for before `now`, or else the pond is empty. Until it is,
// each block has had just what its own sprinklers asked for.
spec fn matches_sprinklers(pond: Pond, switches: [Switch], now: Int) -> Bool {
  pond.level == max(0, pond.full - range_list(0, now).sum(minute => demand(switches, minute)))
    and every block: Block {
      pond.level == 0
        or pond.sprinkled_on(block)
          == range_list(0, now).sum(minute => flow(switches, block, minute))
    }
}

pub fn water_at(full: Size, switches: [Switch], now: Minute) -> Water {
  claim result.pond.full == full and matches_sprinklers(result.pond, switches, now)
  claim result.levels.size == now + 1 and result.levels[now] == result.pond.level

  var pond = Pond { full, level: full }, levels: List<Int> = [full]
  for minute in 0..now {
    // The prover can find this by itself, but only by a long search.
    invariant pond.full == full and matches_sprinklers(pond, switches, minute)

    pond.run_minute(switches, minute)
    levels.push(pond.level)
  }

  Water { pond, levels }
}

pub fn Water.ran_dry_at(self) -> Int? { @levels.find(0) }

// How fast the pond is falling in the present minute.
pub fn Water.outflow(self, switches: [Switch]) -> Int {
  min(@pond.level, Block.all.sum(block => Int(flow(switches, block, @levels.size - 1))))
}

// The minute at which the pond will be empty, if nobody touches a valve.
pub fn Water.dry_by(self, switches: [Switch]) -> Int? {
  outflow = @outflow(switches)
  if outflow == 0 { return none }
  @levels.size - 1 + @pond.level.ceil_div(outflow)
}
