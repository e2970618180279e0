// A close look at the selected block.
import ../player
import ../rules/clock { duration_text, time_text }
import ../rules/estate { Block }
import ../rules/replay { Snapshot }
import ../rules/units { water_text }
import ../selection
import ./chart { Chart }
import ./explanation { Explanation }
import ./layout { Landmark }
import ./wording

fn achievement(snapshot: Snapshot, block: Block) -> Text {
  track = snapshot.track(block)
  if block.equipment == :nothing { return "This block has no fan or sprinklers." }
  if track.first_ran_at() is none { return "{block.equipment.label} not run so far." }

  water = snapshot.water.pond.sprinkled_on(block)
  used = if water > 0 { " on {water_text(water)}" } else { "" }
  saved = track.saved_minutes()
  outcome = if saved == 0 {
    "with no danger averted so far"
  } else {
    "and saved the buds {duration_text(saved)} of danger"
  }

  "{block.equipment.label} ran {duration_text(track.running_minutes())}{used}, {outcome}."
}

pub view Inspector() {
  live block = selection.block

  <section id={Landmark.inspector.id()} class="panel inspector">
    <header id={Landmark.inspector_header.id()}>
      <h2>{@block.label()} <small>" {@block.variety} · {@block.stage.label}"</small></h2>
      <SpellPicker/>
    </header>
    <div class="halves">
      <div class="record">
        <Chart track={player.snapshot.track(@block)} chosen={selection.spell}/>
        <p class="achievement">{achievement(player.snapshot, @block)}</p>
      </div>
      if selection.spell is some(spell) {
        <Explanation key={(spell.block, spell.from)} spell={spell}/>
      } else {
        <p class="nothing-yet">
          "No cold or silent spell here as of {time_text(player.now)}. "
          "Select a red or striped stretch in any row to see what was behind it."
        </p>
      }
    </div>
  </section>
}

view SpellPicker() {
  <div class="picker" role="group" aria-label="Spells">
    for spell in selection.troubles key spell.from {
      <button
        class="plain is-{spell.condition.name}"
        aria-pressed={selection.spell == spell}
        on.click={selection.select_spell(spell)}
      >
        "{wording.span_text(spell.from, spell.until, player.now)} {wording.spell_kind(spell)}"
      </button>
    }
  </div>
}
