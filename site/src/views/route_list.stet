// The scouting route, as a ranked list.
import ../player
import ../rules/clock { duration_text, sunrise }
import ../rules/harm
import ../rules/route { Stop }
import ../rules/track { Track }
import ../rules/units { tenths_text }
import ../selection

fn evidence(stop: Stop, track: Track) -> Text {
  cold = "{tenths_text(stop.cold)} °·min"
  silence = "{duration_text(stop.silent_minutes)} silent"
  if not track.has_been(:unknown) { return cold }
  if track.has_been(:danger) { "{cold}, {silence}" } else { silence }
}

pub view RouteList() {
  live stops = player.stops

  <section class="panel route">
    <header>
      <h2>"Scouting route"</h2>
      <small>
        {@stops.size.with_noun("stop", "stops")} if player.now < sunrise { " so far" }
        ", worst first"
      </small>
    </header>
    if @stops.first() is some(worst) {
      <ol class="scrolls">
        for index, stop in @stops {
          <li><StopButton rank={index + 1} stop={stop} scale={max(1, worst.urgency())}/></li>
        }
      </ol>
    } else {
      <p class="nothing-yet">
        "Nowhere to scout yet. A block joins the route when it reaches its limit, or its sensor goes silent."
      </p>
    }
    <small class="method">
      "Degrees below the limit × minutes. For ranking, silence weighs 0.5°."
    </small>
  </section>
}

view StopButton(rank: Int, stop: Stop, scale: Int) {
  live track: Track = player.snapshot.track(stop.block)

  fn share(amount: Int) -> F64 { 100.0 * F64(amount) / F64(scale) }

  <button
    class="plain stop"
    aria-pressed={selection.block == stop.block}
    on.click={selection.select_block(stop.block)}
  >
    <span class="rank">{rank}</span>
    <b>{stop.block.title}</b>
    <small>{harm.main_cause(@track)?.label else ""}</small>
    <span class="weight">
      <i class="measured" style.width="{share(stop.cold)}%"></i>
      <i class="assumed" style.width="{share(stop.urgency() - stop.cold)}%"></i>
    </span>
    <span class="evidence">{evidence(stop, @track)}</span>
  </button>
}
