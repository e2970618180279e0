// Where the pond's water went, for a spell that's blamed on its running dry.
import ./causes
import ./estate { Block }
import ./lessons
import ./replay { Snapshot }
import ./spells { Spell }

// `water` is in tenths of a cubic meter.
pub data Draw { key block: Block, water: Int, is_wasted: Bool }

pub fn behind(snapshot: Snapshot, spell: Spell) -> List<Draw> {
  if not causes.blames_pond(snapshot.track(spell.block), spell) { return [] }
  Block.all
    .map(block => Draw {
      block,
      water: snapshot.water.pond.sprinkled_on(block),
      is_wasted: lessons.is_water_wasted(snapshot, block),
    })
    .filter(draw => draw.water > 0)
    .sorted_by(draw => -draw.water)
}
