// Whatever the keyboard reaches comes into sight.
import test_tabs { BoundingBox, BrowserTab, css, role, wait }
import ./driver {
  Screen, clear_part, clock_text, is_in_sight, is_inside, notebook_tab, open_in, plot, scroll_until,
  selected,
}
import ./rules/estate { Block }

with test_tabs

const focused = css(":focus")
const frame = css(".zoomable-frame")

fn zoomed_lowest(screen: Screen, clicks: Int) -> BrowserTab {
  tab = open_in(screen, 7, 0)
  tab.click("Lowest")
  for _ in 0..clicks {
    tab.click("Zoom in")
    wait(1s)
  }

  tab
}

fn press(tab: BrowserTab, key: Str) {
  tab.press(key)
  wait(500ms)
}

fn words_on(block: Block) -> Text { css("[data-plot={block.name}] :is(.title, .degrees)") }

fn map_shows(tab: BrowserTab, block: Block) -> Bool {
  map = tab.bounding_box(frame)
  tab.bounding_boxes(words_on(block)).all(words => is_inside(words, map))
}

fn widened(box: BoundingBox, by_pixels: F64) -> BoundingBox {
  BoundingBox {
    x: box.x - by_pixels,
    y: box.y - by_pixels,
    width: box.width + 2.0 * by_pixels,
    height: box.height + 2.0 * by_pixels,
  }
}

// The tooltip is the block's own, and it's next to both the block and the map.
fn has_tip_beside(tab: BrowserTab, block: Block) -> Bool {
  [words] = tab.texts(role(:tooltip)) else return false
  tip = widened(tab.bounding_box(css(".floating-panel")), 10.0)
  tab.name_of(plot(block)).ends_with(words)
    and tip.overlaps(tab.bounding_box(plot(block)))
    and tip.overlaps(tab.bounding_box(frame))
}

test "the zoomed map moves to show each block that the keyboard reaches" {
  set_time_limit(120s)
  tab = zoomed_lowest(Screen(1440, 900), 1)
  ridge_width = tab.bounding_box(css("[data-plot=ridge] .ground")).width
  for block in Block.all.reversed() {
    press(tab, "shift+tab")
    expect tab.is_focused(plot(block)) and map_shows(tab, block) and has_tip_beside(tab, block)
    expect is_inside(tab.bounding_box(frame), tab.bounding_box(css(".zoomable-picture")))
    if block == :sink {
      expect tab.texts(words_on(block)) == ["The Sink", "−5.5°"]
      expect tab.texts(role(:tooltip)) == ["Lowest −5.5° at 06:05"]
    }
  }

  expect (tab.bounding_box(css("[data-plot=ridge] .ground")).width - ridge_width).abs() < 0.01
  expect selected(tab) == :walnut
}

test "going back from the log to the map's switch, the focus is never behind the timeline" {
  set_time_limit(120s)
  screen = Screen(1024, 600)
  tab = open_in(screen, 7, 0)
  tab.click("Radio and log")
  var reached: List<Text> = [], hidden: List<Text> = []
  while not tab.is_focused("Now") {
    tab.press("shift+tab")
    reached.push(tab.name_of(focused))
    if not is_in_sight(tab, screen, focused) { hidden.push(tab.name_of(focused)) }
  }

  expect reached.has("Chapel cold spell from 05:05") and reached.has("A3 Sun Trap Chardonnay")
  expect hidden == []
}

// The page's own controls are in sight anywhere on the screen. A panel's have to be clear of the
// timeline, and of the edges of a list that scrolls. What's too tall for that has to show in part.
fn shows_focus(tab: BrowserTab, screen: Screen) -> Bool {
  box = tab.bounding_box(focused)
  if tab.count(css(".panel :focus")) == 0 { return is_inside(box, screen.whole()) }
  var rooms: List<BoundingBox> = [clear_part(tab, screen)]
  list = css(".scrolls:has(:focus)")
  if tab.count(list) > 0 { rooms.push(tab.bounding_box(list)) }
  rooms.all(room => if box.height > room.height {
    box.overlaps(room)
  } else {
    is_inside(box, room)
  })
}

// Goes through the whole page by Tab and back again, and names what had the focus out of sight.
fn hidden_on_tour(screen: Screen, leaf: Str) -> List<Text> {
  tab = open_in(screen, 7, 0)
  tab.click(notebook_tab(leaf))
  tab.focus("Previous event")
  var hidden: List<Text> = []
  for (key, last) in [
    ("tab", ".notebook li:last-child :focus"),
    ("shift+tab", ".transport > :first-child:focus"),
  ] {
    while tab.count(css(last)) == 0 {
      tab.press(key)
      if not shows_focus(tab, screen) { hidden.push(tab.name_of(focused)) }
    }
  }

  hidden
}

test "on a tablet, everything that Tab or Shift+Tab reaches comes into sight" {
  set_time_limit(1200s)
  expect hidden_on_tour(Screen(1024, 600), "Radio") == []
}

test "on a phone, everything that Tab or Shift+Tab reaches comes into sight" {
  set_time_limit(1200s)
  expect [Screen(320, 568), Screen(667, 375)].flat_map(screen => hidden_on_tour(screen, "Plan"))
    == []
}

test "in a wide, short window, everything that Tab or Shift+Tab reaches comes into sight" {
  set_time_limit(1200s)
  expect hidden_on_tour(Screen(1280, 500), "Plan") == []
}

test "reaching the timeline by keyboard doesn't lose her place on the page" {
  set_time_limit(120s)
  tab = open_in(Screen(1024, 600), 7, 0)
  tab.focus(frame)
  scroll_until(tab, css(".blocks"), 100.0)
  before = tab.bounding_box(css(".blocks"))
  press(tab, "shift+tab")
  press(tab, "left")
  expect clock_text(tab) == "06:59" and tab.bounding_box(css(".blocks")) == before
}

test "at any zoom, a block that the keyboard reaches is in sight, with its tooltip beside it" {
  set_time_limit(1200s)
  var hidden: List<(Int, Int, Block)> = []
  for (screen, clicks) in [
    (Screen(1440, 900), 2), (Screen(1440, 900), 3), (Screen(320, 568), 1), (Screen(844, 390), 0),
    (Screen(844, 390), 2), (Screen(844, 390), 3),
  ] {
    tab = zoomed_lowest(screen, clicks)

    // The blocks pass under the pointer, which mustn't take the tooltip from the keyboard.
    tab.hover(frame)
    tab.focus(frame)
    for block in Block.all {
      press(tab, "tab")
      is_shown = map_shows(tab, block)
        and is_in_sight(tab, screen, words_on(block))
        and is_in_sight(tab, screen, css(".floating-panel"))
      if not (is_shown and has_tip_beside(tab, block)) {
        hidden.push((screen.width, clicks, block))
      }
    }

    tab.close()
  }

  expect hidden == []
}

test "a block that's partly outside the map has its tooltip beside it, and a click doesn't move it" {
  set_time_limit(120s)
  tab = zoomed_lowest(Screen(1440, 900), 2)
  before = tab.bounding_boxes(css(".plot .ground"))
  map = tab.bounding_box(frame)
  for (block, share) in [(Block.school, 0.15), (:heron_flat, 0.85)] {
    tab.point_at(frame, map.width * share, map.height - 10.0)
    wait(1s)
    expect has_tip_beside(tab, block) and not map_shows(tab, block)
    tab.pointer_down()
    tab.pointer_up()
    wait(1s)
    expect selected(tab) == block
    expect tab.bounding_boxes(css(".plot .ground")) == before
  }
}
