// The block that's being looked at, and one of its spells.
import ./player
import ./rules/estate { Block }
import ./rules/spells { Spell }
import ./views/layout

pub var block = Block.walnut

// Only the start is kept, and the spell is looked up again at each moment. So it grows as the night
// plays, and it's gone when the clock is wound back to before it began.
var spell_start: Int? = none

pub live troubles: List<Spell> = spells.troubles(player.snapshot.track(@block))

// Unless another was picked, this follows the block's latest spell.
pub live spell: Spell? =
  @troubles.get(@troubles.find_where(found => found.from == @spell_start) else (@troubles.size - 1))

pub fn select_block(chosen: Block) {
  @block = chosen
  @spell_start = none

  // On a small screen, the answer would otherwise appear out of sight.
  layout.bring_into_sight(:inspector, :inspector_header)
}

pub fn select_spell(chosen: Spell) {
  select_block(chosen.block)
  @spell_start = chosen.from
}
