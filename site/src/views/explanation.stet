// Why the selected spell happened, and the events behind it.
import ../player
import ../rules/causes { Finding }
import ../rules/clock { duration_text, time_text }
import ../rules/draws { Draw }
import ../rules/events
import ../rules/spells { Spell }
import ../rules/track { Track, coldest }
import ../rules/units { degrees_text, difference_text, water_text }
import ./event_list { EventList }

fn summary(track: Track, spell: Spell) -> Text {
  length = duration_text(spell.minutes(track.now()))
  low = coldest(track.samples[spell.from..spell.until])
    else return "{length} unknown, and not counted as safe"
  "{length} in danger, down to {degrees_text(low.buds)} at {time_text(low.at)}"
}

fn explain(track: Track, finding: Finding) -> Text {
  machine = track.block.equipment.name
  match finding.cause {
    :unprotected => "The cold air reached a block that has nothing to hold it off."
    :late_start => explain_late_start(track, finding)
    :breakdown => "The {machine} failed while the air was still too cold."
    :stopped_early => "The crew shut off the {machine} while the air was still too cold."
    :dry_pond => "The valve was open, but there was no water left to sprinkle."
    :weak_inversion => explain_weak_inversion(track, finding)
    :catching_up => "The {machine} had only just started."
    :outmatched => "The {machine} ran, but couldn't lift the buds above their limit."
    :silence => explain_silence(track, finding)
  }
}

fn explain_late_start(track: Track, finding: Finding) -> Text {
  machine = track.block.equipment.name
  start = track.first_ran_at() else return "The buds are still waiting for the {machine}."
  "The {machine} started at {time_text(start)}, {duration_text(start - finding.from)} too late."
}

fn explain_weak_inversion(track: Track, finding: Finding) -> Text {
  readings = track.samples[finding.from..finding.until].filter_map(sample => sample.reading)
  best = readings.map(reading => reading.inversion()).max() else panic("the cause needs a reading")
  "The fan ran, but the air that it pulled down was {degrees_text(best)} warmer at best."
}

fn explain_silence(track: Track, finding: Finding) -> Text {
  last = track.samples.get(finding.from - 1)?.reading else return "It hadn't reported at all."
  margin = difference_text(track.block.stage.margin(last.buds))
  "It last read {degrees_text(last.buds)} at {time_text(last.at)}, a margin of {margin}."
}

pub view Explanation(spell: Spell) {
  live track: Track = player.snapshot.track(spell.block)

  <div class="explanation scrolls is-{spell.condition.name}">
    <h3>{summary(@track, spell)}</h3>
    <ul class="findings">
      for finding in causes.findings(@track, spell) key finding.from {
        <li>
          <b>"{finding.cause.label} · {duration_text(finding.minutes(@track.now()))}"</b>
          <p>{explain(@track, finding)}</p>
        </li>
      }
    </ul>
    <WaterDrawn drawn={draws.behind(player.snapshot, spell)}/>
    <EventList events={events.behind(player.snapshot, spell)}/>
  </div>
}

view WaterDrawn(drawn: [Draw]) {
  if drawn.is_empty() { return }
  <h4>"Where the water went"</h4>
  <dl class="draws">
    for draw in drawn {
      <div>
        <dt>{draw.block.title}</dt>
        <dd>
          {water_text(draw.water)} if draw.is_wasted { " " <b>"wasted"</b> }
        </dd>
      </div>
    }
  </dl>
}
