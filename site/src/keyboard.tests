// Whatever the keyboard reaches comes into sight, in any panel.
import test_tabs { BoundingBox, BrowserTab, css }
import ./driver {
  Screen, clear_part, clock_text, is_in_sight, is_inside, map_frame, notebook_tab, open_in,
  press_and_settle, scroll_until,
}

with test_tabs

const focused = css(":focus")

test "going back from the log to the map's switch, the focus is never behind the timeline" {
  set_time_limit(120s)
  screen = Screen(1024, 600)
  tab = open_in(screen, 7, 0)
  tab.click("Radio and log")
  var reached: List<Text> = [], hidden: List<Text> = []
  while not tab.is_focused("Now") {
    tab.press("shift+tab")
    reached.push(tab.name_of(focused))
    if not is_in_sight(tab, screen, focused) { hidden.push(tab.name_of(focused)) }
  }

  expect reached.has("Chapel cold spell from 05:05") and reached.has("A3 Sun Trap Chardonnay")
  expect hidden == []
}

// The page's own controls are in sight anywhere on the screen. A panel's have to be clear of the
// timeline, and of the edges of a list that scrolls. What's too tall for that has to show in part.
fn shows_focus(tab: BrowserTab, screen: Screen) -> Bool {
  box = tab.bounding_box(focused)
  if tab.count(css(".panel :focus")) == 0 { return is_inside(box, screen.whole()) }
  var rooms: List<BoundingBox> = [clear_part(tab, screen)]
  list = css(".scrolls:has(:focus)")
  if tab.count(list) > 0 { rooms.push(tab.bounding_box(list)) }
  rooms.all(room => if box.height > room.height {
    box.overlaps(room)
  } else {
    is_inside(box, room)
  })
}

// Goes through the whole page by Tab and back again, and names what had the focus out of sight.
fn hidden_on_tour(screen: Screen, leaf: Str) -> List<Text> {
  tab = open_in(screen, 7, 0)
  tab.click(notebook_tab(leaf))
  tab.focus("Previous event")
  var hidden: List<Text> = []
  for (key, last) in [
    ("tab", ".notebook li:last-child :focus"),
    ("shift+tab", ".transport > :first-child:focus"),
  ] {
    while tab.count(css(last)) == 0 {
      tab.press(key)
      if not shows_focus(tab, screen) { hidden.push(tab.name_of(focused)) }
    }
  }

  hidden
}

test "on a tablet, everything that Tab or Shift+Tab reaches comes into sight" {
  set_time_limit(1200s)
  expect hidden_on_tour(Screen(1024, 600), "Radio") == []
}

test "on a phone, everything that Tab or Shift+Tab reaches comes into sight" {
  set_time_limit(1200s)
  expect [Screen(320, 568), Screen(667, 375)].flat_map(screen => hidden_on_tour(screen, "Plan"))
    == []
}

test "in a wide, short window, everything that Tab or Shift+Tab reaches comes into sight" {
  set_time_limit(1200s)
  expect hidden_on_tour(Screen(1280, 500), "Plan") == []
}

test "reaching the timeline by keyboard doesn't lose her place on the page" {
  set_time_limit(120s)
  tab = open_in(Screen(1024, 600), 7, 0)
  tab.focus(map_frame)
  scroll_until(tab, css(".blocks"), 100.0)
  before = tab.bounding_box(css(".blocks"))
  press_and_settle(tab, "shift+tab")
  press_and_settle(tab, "left")
  expect clock_text(tab) == "06:59" and tab.bounding_box(css(".blocks")) == before
}
