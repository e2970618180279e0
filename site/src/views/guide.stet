// A dialog that says how to read the page, and lists its keys.
import widgets/dialog
import ../rules/buds { Stage }
import ../rules/units { degrees_text }

// The children are the list of shortcuts.
pub view Guide(children: view(), on.close) {
  <dialog.Dialog class="guide" aria-label="How to read the night" on.close={on.close()}>
    <header>
      <h2>"How to read the night"</h2>
      <button on.click={on.close()}>"Close"</button>
    </header>
    <div class="columns">
      <div class="wide">
        <Terms/>
        <h3>"What buds can bear, in °C"</h3>
        <dl class="limits">
          for stage in Stage.all {
            <div><dt>{stage.label}</dt> <dd>{degrees_text(stage.limit)}</dd></div>
          }
        </dl>
      </div>
      <div>
        <h3>"Keys"</h3>
        children()
      </div>
    </div>
  </dialog.Dialog>
}

view Terms() {
  <p>
    "Buds grow more tender as they open, so each block is measured against its own limit. It's "
    <b class="toned is-danger">"in danger"</b>
    " at or below that limit, "
    <b class="toned is-near">"near"</b>
    " it within a degree, and otherwise "
    <b class="toned is-safe">"safe"</b>
    "."
  </p>
  <p>
    "Sensors report every five minutes. When one misses a report, its block is "
    <b class="toned is-unknown">"unknown"</b>
    " until the next, and goes on the scouting route."
  </p>
  <p>
    <b>"Inversion"</b>
    " is how much warmer the air is at a fan's height. Under 1.5°, there's little to pull down. "
    "Sprinklers protect only while water keeps freezing on the buds."
  </p>
  <p>
    <b>"Saved"</b>
    " is the time that running equipment kept the buds above their limit, while a probe in the "
    "open air beside the block was at or below it."
  </p>
  <p>"Select a red or striped stretch in a block's row to see the events behind it."</p>
  <p class="muted">"The estate, the limits and the night are all invented."</p>
}
