// Every step and question that page tests in more than one file use.
import test_tabs { BoundingBox, BrowserTab, css, open_blank_tab, open_tab, wait }
import ./rules/clock
import ./rules/estate { Block }

// Opening the page.

pub fn open_at(hour: Int, minute: Int) -> BrowserTab {
  tab = open_tab("/")
  scrub(tab, hour, minute)
  tab
}

pub fn open_in(screen: Screen, hour: Int, minute: Int) -> BrowserTab {
  tab = open_at(hour, minute)
  tab.resize(screen.width, screen.height)
  tab
}

pub fn open_by_touch(screen: Screen) -> BrowserTab {
  tab = open_blank_tab()
  tab.add_touch_screen()
  tab.resize(screen.width, screen.height)
  tab.visit("/")
  tab
}

pub fn open_lowest(hour: Int, minute: Int) -> BrowserTab {
  tab = open_at(hour, minute)
  tab.click("Lowest")
  tab
}

pub fn open_plan(hour: Int, minute: Int) -> BrowserTab {
  tab = open_at(hour, minute)
  tab.click("Plan")
  tab
}

pub fn open_plan_by_touch(screen: Screen, hour: Int, minute: Int) -> BrowserTab {
  tab = open_by_touch(screen)
  scrub(tab, hour, minute)
  tab.tap("Plan")
  tab
}

// The clock.

pub fn scrub_to(tab: BrowserTab, now: Int) { tab.type("Time of night", "{now}") }

pub fn scrub(tab: BrowserTab, hour: Int, minute: Int) { scrub_to(tab, clock.at(hour, minute)) }

pub fn slider_minute(tab: BrowserTab) -> Int {
  tab.value("Time of night").to_int() else panic("the slider holds a number")
}

pub fn clock_text(tab: BrowserTab) -> Text { tab.texts(css(".clock time")).join("") }

// Slides a finger along the timeline from its handle to each minute in turn, and calls `look`
// there.
pub fn drag_through(tab: BrowserTab, minutes: [Int], look: fn()) {
  sky = css(".sky")
  width = tab.bounding_box(sky).width
  tab.finger_down(sky, handle_x(slider_minute(tab), width), 20.0)
  for minute in minutes {
    tab.finger_move(sky, handle_x(minute, width), 20.0)
    look()
  }

  tab.finger_up()
}

// The handle is two pixels wide.
fn handle_x(minute: Int, width: F64) -> F64 {
  1.0 + (width - 2.0) * F64(minute) / F64(clock.night_minutes)
}

pub fn drag_to(tab: BrowserTab, hour: Int, minute: Int) {
  drag_through(tab, [clock.at(hour, minute)], () => {})
}

// The rows, and the block that's selected.

// The figures in a block's row, from its stage onward.
pub fn row_text(tab: BrowserTab, block: Block) -> Text {
  tab.texts(css("tr[data-block={block.name}] > :not(:first-child):not(.night)")).join(" | ")
}

pub fn select(tab: BrowserTab, block: Block) { tab.click(css("tr[data-block={block.name}] .name")) }

// The rows and the map both mark it, and they have to agree.
pub fn selected(tab: BrowserTab) -> Block {
  [code] = tab.texts(css("tr.chosen .name b")) else panic("just one row should be selected")
  block = Block.all.first_where(named => named.code == code) else panic("no such block")
  expect tab.texts(css(".plot.chosen .title")) == [block.title]
  block
}

// The map.

pub const map_frame = css(".zoomable-frame")

pub fn plot(block: Block) -> Text { css("#plot-{block.name}") }

// A block's temperature, its color, whether it's striped for a silence, and what a screen
// reader gets after its name and condition.
pub fn on_map(tab: BrowserTab, block: Block) -> Text {
  selector = "#plot-{block.name}"
  var parts = tab.texts(css("{selector} .degrees"))
  for name in ["is-danger", "is-near", "is-unknown", "is-safe", "was-silent"] {
    if tab.count(css("{selector}.{name}")) > 0 { parts.push(name.replace("is-", "")) }
  }

  if tab.name_of(plot(block)).cut_text(". ").1 is some(detail) { parts.push(detail) }
  parts.join(" | ")
}

// The notebook, and the plan in it.

// The tab whose label has these words. The lessons' label ends in a count, which changes.
pub fn notebook_tab(words: Str) -> Text { css("[role=tab]", showing: words) }

pub fn plan_lines(tab: BrowserTab) -> List<Text> {
  List.filled_by(tab.count(css(".plan-line")), index => {
    tab.texts(css(".plan li:nth-child({index + 1}) :is(b, .gets, .facts > *)")).join(" | ")
  })
}

pub fn budget(tab: BrowserTab) -> Text { tab.texts(css(".budget :is(dt, dd)")).join(" ") }

pub fn nothing_needed(tab: BrowserTab) -> Text { tab.texts(css(".nothing-needed p")).join("") }

pub const forecast_field = "Forecast against last night"
pub const water_field = "Water at dusk, m³"
pub const fans_field = "Portable fans"

pub fn enter_water(tab: BrowserTab, typed: Str) {
  tab.type(water_field, typed)
  tab.press("enter")
}

// What she can see of the page, in a window of some size.

pub data Screen { width: Int, height: Int }

pub fn Screen.new(width: Int, height: Int) -> Screen { Screen { width, height } }

pub const laptop = Screen(1440, 900)

pub fn Screen.whole(self) -> BoundingBox {
  BoundingBox { x: 0.0, y: 0.0, width: F64(@width), height: F64(@height) }
}

// A page scrolls by whole pixels, so a box may stick out by less than one.
pub fn is_inside(inner: BoundingBox, outer: BoundingBox) -> Bool {
  outer.x - 1.0 < inner.x
    and outer.y - 1.0 < inner.y
    and inner.x + inner.width < outer.x + outer.width + 1.0
    and inner.y + inner.height < outer.y + outer.height + 1.0
}

// The part of the window that's below the timeline.
pub fn clear_part(tab: BrowserTab, screen: Screen) -> BoundingBox {
  timeline = tab.bounding_box(css(".timeline"))
  top = max(0.0, timeline.y + timeline.height)
  BoundingBox { ..screen.whole(), y: top, height: F64(screen.height) - top }
}

// Whether all of every match is on the screen, and below the timeline.
pub fn is_in_sight(tab: BrowserTab, screen: Screen, target: Str) -> Bool {
  clear = clear_part(tab, screen)
  tab.bounding_boxes(target).all(box => is_inside(box, clear))
}

// A key may scroll the page or move the map, which takes a moment.
pub fn press_and_settle(tab: BrowserTab, key: Str) {
  tab.press(key)
  wait(500ms)
}

// Scrolls the page until the target is this far from the window's top, or as near as it will go.
pub fn scroll_until(tab: BrowserTab, target: Str, y: F64) {
  tab.hover(css(".hours"))
  tab.scroll_by(css(".hours"), 0.0, tab.bounding_box(target).y - y)
}
