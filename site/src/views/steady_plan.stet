// Keeps the plan where it is on the screen while the clock moves.
//
// Two things would move it, and each has a task here. A file's task starts before any view is drawn
// again, so both first measure the page as it was.
import browser
import ../player
import ./layout { Landmark, window_height }

// The plan gets shorter toward dusk, which leaves less to scroll through. With this height it
// reaches as far down the screen as it did, so the scroll can stay as it is.
pub var least_height = 0.0

task keep_room {
  restart on player.now

  if not Landmark.plan.is_drawn() { return }
  foot = min(Landmark.notebook.bottom(part: "[role=tabpanel]"), window_height())
  @least_height = max(0.0, foot - Landmark.plan.top())
}

// Where she scrolled the notebook's top to, or none if she's reading another panel. It's kept from
// one minute to the next, since the page can't always scroll to just that place.
var wanted_top: F64? = none

// Where the last move of the clock left that top. If it's anywhere else, she has scrolled since.
var last_top: F64? = none

// On a narrow screen the panels above the plan grow and shrink, so the page scrolls by as much.
task keep_place {
  restart on player.now

  if not Landmark.plan.is_drawn() { return }
  top = Landmark.notebook.top()
  has_scrolled = top != @last_top
  if has_scrolled {
    @wanted_top = if is_being_read() { top } else { none }
  }

  await next_draw()
  if @wanted_top is some(wanted) { scroll_back_to(wanted) }
  @last_top = Landmark.notebook.top()
}

// A tablet can show a block's chart above the start of the plan, and then the chart comes first.
fn is_being_read() -> Bool {
  shows_chart = Landmark.inspector.top() >= Landmark.timeline.bottom()
  has_to_show: Landmark = if shows_chart { :plan } else { :plan_settings }
  has_to_show.bottom() <= window_height()
}

// A page scrolls by whole pixels.
fn scroll_back_to(wanted: F64) {
  drift = Landmark.notebook.top() - wanted
  if drift.abs() >= 1.0 { window.scroll_by(top: drift) }
}
