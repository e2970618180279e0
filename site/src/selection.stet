// The block that's being looked at, and perhaps one of its spells.
import ./player
import ./rules/estate { Block }
import ./rules/spells { Spell }

pub var block: Block? = none

// Only the start is kept, and the spell is looked up again at each moment. So it grows as the night
// plays, and it's gone when the clock is wound back to before it began.
var spell_start: Int? = none

pub live troubles: List<Spell> =
  @block.map(chosen => spells.troubles(player.snapshot.track(chosen))) else []

pub live spell: Spell? = @troubles.first_where(found => found.from == @spell_start)

// This opens the block's longest spell too, since that's usually the reason for looking.
pub fn select_block(chosen: Block) {
  @block = chosen
  @spell_start = @troubles.max_by(found => found.minutes(player.now))?.from
}

pub fn select_spell(chosen: Spell) {
  @block = chosen.block
  @spell_start = chosen.from
}

pub fn clear() {
  @block = none
  @spell_start = none
}
