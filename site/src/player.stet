// Where the replay stands. The whole night is private to this file, so a view can only see the
// snapshot, which stops at the clock.
import ./rules/clock { Minute, night_minutes }
import ./rules/events
import ./rules/replay { replay }
import ./rules/route
import ./story/night

const log = night.invent()
const event_minutes = events.so_far(replay(log, night_minutes)).map(entry => entry.at)

pub table Speed | minutes_a_second: Int {
  slow          | 2
  steady        | 10
  fast          | 30
}

// The page opens in the thick of the night, where there's most to see.
pub var now: Minute = clock.at(4, 45)
pub var is_playing = false
pub var speed = Speed.steady

pub live snapshot = replay(log, @now)
pub live stops = route.so_far(@snapshot.tracks)

// Moving the clock by hand pauses it, so that the chosen moment stays on the screen.
pub fn seek(minute: Int) {
  @now = minute.clamp(0, night_minutes)
  @is_playing = false
}

pub fn seek_previous_event() {
  seek(event_minutes.filter(minute => minute < @now).max() else 0)
}

pub fn seek_next_event() {
  seek(event_minutes.filter(minute => minute > @now).min() else night_minutes)
}

pub fn play_from_dusk() {
  @now = 0
  @is_playing = true
}

pub fn play_or_pause() {
  if @now == night_minutes { play_from_dusk() } else { @is_playing = not @is_playing }
}

pub fn set_speed(chosen: Speed) { @speed = chosen }

task advance {
  run while @is_playing

  var last_frame = await Window.next_frame(), minutes_due = 0.0
  while @now < night_minutes {
    frame = await Window.next_frame()

    // A hidden tab gets no frames, and shouldn't come back to find the night over.
    minutes_due += min(frame - last_frame, 250.0) / 1000.0 * F64(@speed.minutes_a_second)
    last_frame = frame
    whole_minutes = minutes_due.floor()
    minutes_due -= whole_minutes
    @now = min(@now + whole_minutes.to_int_clamped(0, night_minutes), night_minutes)
  }

  @is_playing = false
}
