// The pond's level, and an account of where its water went.
import ../player
import ../rules/clock { night_minutes, time_text }
import ../rules/estate { Block }
import ../rules/replay { Snapshot }
import ../rules/units { tenths_text, water_text }
import ./paths

const watered = Block.all.filter(block => block.equipment == :sprinklers)

fn outlook(snapshot: Snapshot) -> Text {
  if snapshot.water.ran_dry_at() is some(minute) { return "Ran dry at {time_text(minute)}" }
  dry_by = snapshot.water.dry_by(snapshot.past.switches) else return "The pump is off"
  rate = "At {water_text(snapshot.water.outflow(snapshot.past.switches))}/min"
  if dry_by > night_minutes {
    "{rate}, it lasts the night"
  } else {
    "{rate}, it's dry by {time_text(dry_by)}"
  }
}

pub view PondGauge() {
  live pond = player.snapshot.water.pond
  live share = 100.0 * F64(@pond.level) / F64(@pond.full)

  <section class="panel pond" class.low={@share < 20.0}>
    <header><h2>"Pond"</h2><strong class="level">{water_text(@pond.level)}</strong></header>
    <p class="outlook">{outlook(player.snapshot)}</p>
    <div class="tank" role="img" aria-label="The pond's level through the night">
      <div class="water" style.height="{@share}%"></div>
      <svg viewBox="0 -{@pond.full} {night_minutes} {@pond.full}" preserveAspectRatio="none">
        <path d={paths.stepped_area(player.snapshot.water.levels)}/>
      </svg>
      <small>"Full: {water_text(@pond.full)}"</small>
    </div>
    <dl class="ledger">
      for block in watered {
        <div><dt>{block.title}</dt><dd>{tenths_text(@pond.sprinkled_on(block))}</dd></div>
      }
      <div class="total"><dt>"Drawn, m³"</dt><dd>{tenths_text(@pond.drawdown())}</dd></div>
    </dl>
  </section>
}
