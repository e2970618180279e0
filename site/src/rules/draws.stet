// Where the pond's water went, for a spell that's blamed on its running dry.
import ./causes
import ./estate { Block }
import ./lessons
import ./pond { Pond }
import ./replay { Snapshot }
import ./spells { Spell }

// `water` is in tenths of a cubic meter.
pub data Draw { key block: Block, water: Int, is_wasted: Bool }

pub fn behind(snapshot: Snapshot, spell: Spell) -> List<Draw> {
  spec ledger = snapshot.water.pond
  spec is_dry_pond_spell = causes.blames_pond(snapshot.track(spell.block), spell)

  // The amounts are the ledger's own lines, and together they're all that the pond has lost.
  claim every draw in result {
    draw.water == ledger.sprinkled_on(draw.block)
      and draw.is_wasted == lessons.is_water_wasted(snapshot, draw.block)
  }

  claim every block: Block {
    result.any(draw => draw.block == block)
      == (is_dry_pond_spell and ledger.sprinkled_on(block) > 0)
  }

  claim if is_dry_pond_spell { result.sum(draw => draw.water) == ledger.drawdown() }

  // The largest is first, ties keep the estate's order, and so no block is there twice.
  claim every later in 0..result.size {
    every earlier in 0..later {
      goes_before(result[earlier].block, result[later].block, ledger)
    }
  }

  if not causes.blames_pond(snapshot.track(spell.block), spell) { return [] }
  largest_first(snapshot.water.pond).map(block => Draw {
    block,
    water: snapshot.water.pond.sprinkled_on(block),
    is_wasted: lessons.is_water_wasted(snapshot, block),
  })
}

fn largest_first(ledger: Pond) -> List<Block> {
  claim every block: Block { result.has(block) == (ledger.sprinkled_on(block) > 0) }
  claim result.sum(block => ledger.sprinkled_on(block)) == ledger.drawdown()
  claim every later in 0..result.size {
    every earlier in 0..later { goes_before(result[earlier], result[later], ledger) }
  }

  watered = Block.all.filter(block => ledger.sprinkled_on(block) > 0)
  prove every block: Block { ledger.sprinkled_on(block) >= 0 }
  proof filter_sum(
    Block.all,
    block => ledger.sprinkled_on(block) > 0,
    block => ledger.sprinkled_on(block),
  )
  prove watered.sum(block => ledger.sprinkled_on(block))
    == Block.all.sum(block => ledger.sprinkled_on(block))
  prove watered.sum(block => ledger.sprinkled_on(block)) == ledger.drawdown()
  prove every later in 0..watered.size {
    every earlier in 0..later { Int(watered[earlier]) < Int(watered[later]) }
  }

  watered.sorted_by(block => -ledger.sprinkled_on(block))
}

spec fn goes_before(block: Block, other: Block, ledger: Pond) -> Bool {
  more = ledger.sprinkled_on(block) - ledger.sprinkled_on(other)
  more > 0 or (more == 0 and Int(block) < Int(other))
}
