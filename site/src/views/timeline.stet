// The scrubber. Behind it, the blocks that weren't known to be safe stack up as the night goes on.
import ../player
import ../rules/buds { Condition }
import ../rules/clock { night_minutes, sunrise, time_text }
import ../rules/estate { Block }
import ../rules/replay { Snapshot }
import ./layout { Landmark }
import ./paths { percent }
import ./typing

// From the bottom of the stack to its top.
const stacked: List<Condition> = [:danger, :unknown, :near]

// The top edge of one layer, which rests on those below it.
fn layer_path(snapshot: Snapshot, layer: Int) -> Text {
  paths.stepped_area(List.filled_by(snapshot.now, minute => {
    stacked[..layer + 1].sum(condition => snapshot.blocks_in(condition, minute))
  }))
}

pub view Timeline() {
  // A mouse would take the focus from a field by itself, but a finger wouldn't.
  <section
    id={Landmark.timeline.id()}
    class="timeline"
    aria-label="Timeline"
    on.pointerdown={typing.leave_field()}
  >
    <div class="sky">
      <svg
        viewBox="0 -{Block.all.size} {night_minutes} {Block.all.size}"
        preserveAspectRatio="none"
        aria-hidden="true"
      >
        for layer in reverse 0..stacked.size {
          <path class="layer is-{stacked[layer].name}" d={layer_path(player.snapshot, layer)}/>
        }
      </svg>
      <span class="caption">"Blocks at risk · drag to scrub"</span>
      for i, switch in player.snapshot.past.switches key i {
        <i
          class="tick"
          class.fault={switch.change == :fault}
          style.left="{percent(switch.at)}%"
        ></i>
      }
      <span class="sunrise" style.left="{percent(sunrise)}%">"Sunrise"</span>
      <i class="playhead" style.left="{percent(player.now)}%"></i>
      <input
        type="range"
        aria-label="Time of night"
        aria-valuetext={time_text(player.now)}
        min="0"
        max={night_minutes}
        value={player.now}
        on.input={player.seek(value)}
      />
    </div>
    <div class="hours" aria-hidden="true">
      for minute in 0..=night_minutes by 60 {
        <span style.left="{percent(minute)}%">{time_text(minute)}</span>
      }
    </div>
  </section>
}
