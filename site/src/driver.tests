// Steps that the page tests share.
import test_tabs { BrowserTab, css, open_blank_tab, open_tab }
import ./rules/clock
import ./rules/estate { Block }

pub fn scrub_to(tab: BrowserTab, now: Int) { tab.type("Time of night", "{now}") }

pub fn scrub(tab: BrowserTab, hour: Int, minute: Int) { scrub_to(tab, clock.at(hour, minute)) }

pub fn open_at(hour: Int, minute: Int) -> BrowserTab {
  tab = open_tab("/")
  scrub(tab, hour, minute)
  tab
}

pub fn clock_text(tab: BrowserTab) -> Text { tab.texts(css(".clock time")).join("") }

// The figures in a block's row, from its stage onward.
pub fn row_text(tab: BrowserTab, block: Block) -> Text {
  tab.texts(css("tr[data-block={block.name}] > :not(:first-child):not(.night)")).join(" | ")
}

pub fn select(tab: BrowserTab, block: Block) { tab.click(css("tr[data-block={block.name}] .name")) }

pub fn open_by_touch(width: Int, height: Int) -> BrowserTab {
  tab = open_blank_tab()
  tab.add_touch_screen()
  tab.resize(width, height)
  tab.visit("/")
  tab
}

// Slides a finger along the timeline from its handle to each minute in turn, and calls `look`
// there.
pub fn drag_through(tab: BrowserTab, minutes: [Int], look: fn()) {
  sky = css(".sky")
  width = tab.bounding_box(sky).width
  start = tab.value("Time of night").to_int() else panic("a slider holds a number")
  tab.finger_down(sky, handle_x(start, width), 20.0)
  for minute in minutes {
    tab.finger_move(sky, handle_x(minute, width), 20.0)
    look()
  }

  tab.finger_up()
}

// The handle is two pixels wide.
fn handle_x(minute: Int, width: F64) -> F64 {
  1.0 + (width - 2.0) * F64(minute) / F64(clock.night_minutes)
}

pub fn drag_to(tab: BrowserTab, hour: Int, minute: Int) {
  drag_through(tab, [clock.at(hour, minute)], () => {})
}
