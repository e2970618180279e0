// The title, the clock with its controls, and a count of the blocks in each condition.
import icons { Icon }
import ../player { Speed }
import ../rules/buds { Condition }
import ../rules/clock { duration_text, sunrise, time_text }

pub view TopBar(on.guide) {
  <header class="top-bar">
    <hgroup>
      <h1>"Frost Night Replay"</h1>
      <p>"Heron Hollow Vineyard · April 14–15"</p>
    </hgroup>
    <div class="clock">
      <time>{time_text(player.now)}</time>
      <small>{sunrise_text(player.now)}</small>
    </div>
    <Transport/>
    <dl class="census">
      for condition in Condition.all {
        count = player.snapshot.blocks_in(condition, player.snapshot.now)
        <div class="is-{condition.name}" class.zero={count == 0}>
          <dt>{condition.label}</dt>
          <dd>{count}</dd>
        </div>
      }
    </dl>
    <button
      class="icon ghost"
      aria-label="Guide"
      data-tip="How to read the night"
      on.click={on.guide()}
    >
      <Icon name={icons.info}/>
    </button>
  </header>
}

fn sunrise_text(now: Int) -> Text {
  if now < sunrise { "{duration_text(sunrise - now)} to sunrise" } else { "The sun is up" }
}

view Transport() {
  <div class="transport">
    <button
      class="icon ghost"
      aria-label="Previous event"
      data-tip="Previous event"
      on.click={player.seek_previous_event()}
    >
      <Icon name={icons.skip_back}/>
    </button>
    <button class="primary play" on.click={player.play_or_pause()}>
      if player.is_playing {
        <Icon name={icons.pause}/> "Pause"
      } else {
        <Icon name={icons.play}/> "Play"
      }
    </button>
    <button
      class="icon ghost"
      aria-label="Next event"
      data-tip="Next event"
      on.click={player.seek_next_event()}
    >
      <Icon name={icons.skip_forward}/>
    </button>
    <button class="ghost" on.click={player.play_from_dusk()}>
      <Icon name={icons.rotate_ccw}/> "From dusk"
    </button>
    <div class="segmented" role="group" aria-label="Speed">
      for speed in Speed.all {
        <button aria-pressed={player.speed == speed} on.click={player.set_speed(speed)}>
          "{speed.minutes_a_second} min/s"
        </button>
      }
    </div>
  </div>
}
