// A close look at the selected block.
import ../player
import ../rules/clock { duration_text }
import ../rules/estate { Block }
import ../rules/replay { Snapshot }
import ../rules/units { water_text }
import ../selection
import ./chart { Chart }

fn achievement(snapshot: Snapshot, block: Block) -> Text {
  track = snapshot.track(block)
  if block.equipment == :nothing { return "This block has no fan or sprinklers." }
  if track.first_ran_at() is none { return "{block.equipment.label} not run so far." }

  water = snapshot.water.pond.sprinkled_on(block)
  used = if water > 0 { " on {water_text(water)}" } else { "" }
  held = track.held_minutes()
  outcome = if held == 0 {
    "with no danger averted so far"
  } else {
    "and saved the buds {duration_text(held)} of danger"
  }

  "{block.equipment.label} ran {duration_text(track.running_minutes())}{used}, {outcome}."
}

pub view Inspector() {
  live block = selection.block

  <section class="panel inspector">
    <header>
      <h2>{@block.label()} <small>" {@block.variety} · {@block.stage.label}"</small></h2>
    </header>
    <div class="halves">
      <div class="record">
        <Chart track={player.snapshot.track(@block)} chosen={selection.spell}/>
        <p class="achievement">{achievement(player.snapshot, @block)}</p>
      </div>
    </div>
  </section>
}
