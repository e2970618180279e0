// Whatever the keyboard reaches comes into sight.
import test_tabs { BoundingBox, BrowserTab, css, role, wait }
import ./driver { open_at }
import ./map_driver { plot }
import ./rules/estate { Block }
import ./sight_driver { Screen, is_in_sight, is_inside }

with test_tabs

const focused = css(":focus")
const frame = css(".zoomable-frame")

fn open_at_dawn(screen: Screen) -> BrowserTab {
  tab = open_at(7, 0)
  tab.resize(screen.width, screen.height)
  tab
}

fn zoomed_lowest(screen: Screen, clicks: Int) -> BrowserTab {
  tab = open_at_dawn(screen)
  tab.click("Lowest")
  for _ in 0..clicks {
    tab.click("Zoom in")
    wait(1s)
  }

  tab
}

fn press(tab: BrowserTab, key: Str) {
  tab.press(key)
  wait(500ms)
}

fn words_on(block: Block) -> Text { css("[data-plot={block.name}] :is(.title, .degrees)") }

fn map_shows(tab: BrowserTab, block: Block) -> Bool {
  map = tab.bounding_box(frame)
  tab.bounding_boxes(words_on(block)).all(words => is_inside(words, map))
}

fn widened(box: BoundingBox, by_pixels: F64) -> BoundingBox {
  BoundingBox {
    x: box.x - by_pixels,
    y: box.y - by_pixels,
    width: box.width + 2.0 * by_pixels,
    height: box.height + 2.0 * by_pixels,
  }
}

// The tooltip is the block's own, and it's next to both the block and the map.
fn has_tip_beside(tab: BrowserTab, block: Block) -> Bool {
  [words] = tab.texts(role(:tooltip)) else return false
  tip = widened(tab.bounding_box(css(".floating-panel")), 10.0)
  tab.name_of(plot(block)).ends_with(words)
    and tip.overlaps(tab.bounding_box(plot(block)))
    and tip.overlaps(tab.bounding_box(frame))
}

test "the zoomed map moves to show each block that the keyboard reaches" {
  set_time_limit(120s)
  tab = zoomed_lowest(Screen(1440, 900), 1)
  ridge_width = tab.bounding_box(css("[data-plot=ridge] .ground")).width
  for block in Block.all.reversed() {
    press(tab, "shift+tab")
    expect tab.is_focused(plot(block)) and map_shows(tab, block) and has_tip_beside(tab, block)
    if block == :sink {
      expect tab.texts(words_on(block)) == ["The Sink", "−5.5°"]
      expect tab.texts(role(:tooltip)) == ["Lowest −5.5° at 06:05"]
    }
  }

  expect (tab.bounding_box(css("[data-plot=ridge] .ground")).width - ridge_width).abs() < 0.01
  expect tab.texts(css(".plot.chosen .title")) == ["Walnut"]
}

test "going back from the log to the map's switch, the focus is never behind the timeline" {
  set_time_limit(120s)
  screen = Screen(1024, 600)
  tab = open_at_dawn(screen)
  tab.click("Radio and log")
  var reached: List<Text> = [], hidden: List<Text> = []
  while not tab.is_focused("Now") {
    tab.press("shift+tab")
    reached.push(tab.name_of(focused))
    if not is_in_sight(tab, screen, focused) { hidden.push(tab.name_of(focused)) }
  }

  expect reached.has("Chapel cold spell from 05:05") and reached.has("A3 Sun Trap Chardonnay")
  expect hidden == []
}
