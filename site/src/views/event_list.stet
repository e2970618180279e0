// A list of events, in which each time is a button that moves the clock there.
import ../player
import ../rules/clock { time_text }
import ../rules/events { Event }

pub view EventList(events: [Event]) {
  <ol class="events" tabindex="-1">
    for entry in events key (entry.at, entry.source, entry.words) {
      <li class="kind-{entry.kind.name}">
        <button class="plain" data-tip="Go to this moment" on.click={player.seek(entry.at)}>
          {time_text(entry.at)}
        </button>
        <p>
          <b>"{entry.source} "</b>
          if entry.kind == :radio { "“{entry.words}”" } else { {entry.words} }
        </p>
      </li>
    }
  </ol>
}
