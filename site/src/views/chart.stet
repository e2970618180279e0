// One block's temperatures through the night. The picture's units are minutes and tenths of a
// degree, and it's stretched to fit, so its words are laid over it as HTML.
import ../rules/clock { night_minutes, time_text }
import ../rules/equipment { Activity }
import ../rules/spells { Spell }
import ../rules/track { Track }
import ../rules/units { degrees_text }
import ./paths { broken_line, percent }

const warmest = 80
const gridlines = [60, 30, 0, -30, -60]

fn times_of(track: Track, wanted: [Activity]) -> Text {
  paths.stepped_area(track.elapsed().map(sample => if wanted.has(sample.activity) { 1 } else { 0 }))
}

pub view Chart(track: Track, chosen: Spell?) {
  live limit = track.block.stage.limit
  live range = warmest - min(-70, @limit - 15)

  fn from_top(temperature: Int) -> F64 { 100.0 * F64(warmest - temperature) / F64(@range) }

  <figure class="chart">
    <div class="plot-area">
      <svg
        viewBox="0 -{warmest} {night_minutes} {@range}"
        preserveAspectRatio="none"
        role="img"
        aria-label="Temperatures in {track.block.title}"
      >
        for spell in spells.troubles(track) key spell.from {
          <rect
            class="band is-{spell.condition.name}"
            class.chosen={chosen == spell}
            x={spell.from}
            y={-warmest}
            width={spell.minutes(track.now())}
            height={@range}
          />
        }
        for temperature in gridlines {
          <path class="gridline" d="M0 {-temperature}H{night_minutes}"/>
        }
        <path class="limit" d="M0 {-@limit}H{night_minutes}"/>
        <path class="aloft" d={broken_line(track.samples.map(sample => sample.reading?.aloft))}/>
        <path class="open" d={broken_line(track.samples.map(sample => sample.reading?.open))}/>
        <path class="buds" d={broken_line(track.samples.map(sample => sample.reading?.buds))}/>
      </svg>
      for temperature in gridlines {
        <small class="degree" style.top="{from_top(temperature)}%">
          {degrees_text(temperature)}
        </small>
      }
      <span class="limit" style.top="{from_top(@limit)}%">"Limit {degrees_text(@limit)}"</span>
    </div>
    <TimeAxis track={track}/>
    <Key has_equipment={track.block.equipment != :nothing}/>
  </figure>
}

view TimeAxis(track: Track) {
  <div class="time-axis" aria-hidden="true">
    <svg viewBox="0 -1 {night_minutes} 1" preserveAspectRatio="none">
      <path class="running" d={times_of(track, [:running])}/>
      <path class="down" d={times_of(track, [:failed, :dry])}/>
    </svg>
    for minute in 60..night_minutes by 120 {
      <small style.left="{percent(minute)}%">{time_text(minute)}</small>
    }
  </div>
}

view Key(has_equipment: Bool) {
  <figcaption>
    <small><i class="buds"></i>"Buds"</small>
    <small><i class="open"></i>"Open air"</small>
    <small><i class="aloft"></i>"Aloft"</small>
    if has_equipment {
      <small><i class="running"></i>"Running"</small>
      <small><i class="down"></i>"Down"</small>
    }
  </figcaption>
}
