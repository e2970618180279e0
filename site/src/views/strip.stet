// A block's night as a bar, in which each cold or silent spell is a button.
import ../rules/clock { time_text }
import ../rules/spells
import ../rules/track { Track }
import ../selection
import ./paths { percent }
import ./wording

pub view Strip(track: Track) {
  <div class="strip">
    for spell in spells.of(track) key spell.from {
      <span
        class="spell is-{spell.condition.name}"
        style.left="{percent(spell.from)}%"
        style.width="{percent(spell.minutes(track.now()))}%"
      >
        if spell.is_trouble() {
          <button
            class="plain"
            aria-label="{track.block.title} {wording.spell_kind(spell)} from {time_text(spell.from)}"
            aria-pressed={selection.spell == spell}
            on.click={
              event.stop_propagation()
              selection.select_spell(spell)
            }
          ></button>
        }
      </span>
    }
  </div>
}
