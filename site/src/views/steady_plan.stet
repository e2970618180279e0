// Keeps the plan where it is on the screen while the clock moves.
//
// Two things would move it. The plan gets shorter toward dusk, which leaves less to scroll through,
// and on a narrow screen the panels above it grow and shrink.
import browser
import ../player
import ./layout { Landmark, window_height }

fn panel_top() -> F64 { Landmark.notebook.top() }

// A tablet can show a block's chart above the start of the plan, and then the chart comes first.
fn is_being_read() -> Bool {
  shows_chart = Landmark.inspector.top() >= Landmark.timeline.bottom()
  has_to_show: Landmark = if shows_chart { :plan } else { :plan_settings }
  has_to_show.bottom() <= window_height()
}

// With this height the plan reaches as far down as it did, so the scroll can stay as it is.
pub var least_height = 0.0

// Where she put the plan, if she's reading it, and where the last move of the clock left it.
var held_at: F64? = none
var left_at: F64? = none

// A file's task starts before any view is drawn again, so it first measures the page as it was.
task hold {
  restart on player.now

  if not Landmark.plan.is_drawn() { return }
  top = panel_top()
  has_scrolled = top != @left_at
  if has_scrolled {
    @held_at = if is_being_read() { top } else { none }
  }

  foot = min(Landmark.notebook.bottom(part: "[role=tabpanel]"), window_height())
  @least_height = max(0.0, foot - Landmark.plan.top())

  await next_draw()
  drift = @held_at.map(held => panel_top() - held) else 0.0
  if drift.abs() >= 1.0 { window.scroll_by(top: drift) }
  @left_at = panel_top()
}
