// A dialog that says how to read the page, and lists its keys.
import widgets/dialog
import ../rules/buds { Stage }
import ../rules/units { degrees_text }

// The children are the list of shortcuts.
pub view Guide(children: view(), on.close) {
  <dialog.Dialog class="guide" aria-label="How to read the night" on.close={on.close()}>
    <header>
      <h2>"How to read the night"</h2>
      <button on.click={on.close()}>"Close"</button>
    </header>
    <div class="columns">
      <div class="wide">
        <Terms/>
        <h3>"What buds can bear, in °C"</h3>
        <dl class="limits">
          for stage in Stage.all {
            <div><dt>{stage.label}</dt> <dd>{degrees_text(stage.limit)}</dd></div>
          }
        </dl>
        <MapTerms/>
        <PlanTerms/>
      </div>
      <div>
        <h3>"Keys"</h3>
        children()
      </div>
    </div>
  </dialog.Dialog>
}

view Terms() {
  <p>
    "Buds grow more tender as they open, so each block is measured against its own limit. It's "
    <b class="toned is-danger">"in danger"</b>
    " at or below that limit, "
    <b class="toned is-near">"near"</b>
    " it within a degree, and otherwise "
    <b class="toned is-safe">"safe"</b>
    "."
  </p>
  <p>
    "Sensors report every five minutes. When one misses a report, its block is "
    <b class="toned is-unknown">"unknown"</b>
    " until the next, and goes on the scouting route."
  </p>
  <p>
    <b>"Inversion"</b>
    " is how much warmer the air is at a fan's height. Under 1.5°, there's little to pull down. "
    "Sprinklers protect only while water keeps freezing on the buds."
  </p>
  <p>
    <b>"Saved"</b>
    " is the time that running equipment kept the buds above their limit, while a probe in the "
    "open air beside the block was at or below it."
  </p>
  <p>"Select a red or striped stretch in a block's row to see the events behind it."</p>
  <p class="muted">"The estate, the limits and the night are all invented."</p>
}

view MapTerms() {
  <section class="about-map">
    <h3>"Which blocks were frosted"</h3>
    <p>
      "Switch the map from " <b>"Now"</b> " to " <b>"Lowest"</b>
      ", and each block shows the lowest reading at its buds since 21:00, colored against its own "
      "limit. Point at it for the time. The cold air, the equipment, the pond and the route still "
      "follow the clock."
    </p>
    <p>
      "A striped block's sensor has been silent, so its buds may have been colder than it shows. "
      "It's never called safe, and is unknown unless a reading put it near its limit or in danger."
    </p>
  </section>
}

view PlanTerms() {
  <section class="about-plan">
    <h3>"Planning tonight"</h3>
    <p>
      "The "
      <b>"Plan"</b>
      " tab takes the open-air readings up to the clock, and adds your forecast. "
      "It assumes that tonight repeats last night's shape, and counts nothing after 07:00."
    </p>
    <p>
      "A block needs protection when that air is at or below its limit plus 1.0°, or its sensor was "
      "silent. Such minutes make "
      <b>"runs"</b>
      ", which join if they're under an hour apart. One that "
      "reads “onward” hadn't ended by the clock, so it may need more water than is shown."
    </p>
    <p>
      "Blocks are served by "
      <b>"stake"</b>
      ", in °·min: degrees below the limit × minutes, with silence weighed as 0.5°. Each gets its "
      "sprinklers if the water that's left covers all of its runs. Otherwise it gets its own fan "
      "or a portable one, if a fan helps, or else candles. Wet buds that lose their water end up "
      "colder than dry ones, so a block that can't have it all keeps its valve shut."
    </p>
    <p>
      "A fan warms by half of the inversion, if that's at least 1.5°. It comes with candles unless "
      "it's known to keep the air above the limit throughout the runs."
    </p>
    <p>
      "The budget has the water that all the sprinkler blocks need, what's planned and what's left. "
      <b>"Short"</b> " is how far the water at dusk falls below the need."
    </p>
  </section>
}
