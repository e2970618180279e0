// What she can see of the page, in a window of some size.
import test_tabs { BoundingBox, BrowserTab, css }

pub data Screen { width: Int, height: Int }

pub fn Screen.new(width: Int, height: Int) -> Screen { Screen { width, height } }

pub fn Screen.whole(self) -> BoundingBox {
  BoundingBox { x: 0.0, y: 0.0, width: F64(@width), height: F64(@height) }
}

// A page scrolls by whole pixels, so a box may stick out by less than one.
pub fn is_inside(inner: BoundingBox, outer: BoundingBox) -> Bool {
  outer.x - 1.0 < inner.x
    and outer.y - 1.0 < inner.y
    and inner.x + inner.width < outer.x + outer.width + 1.0
    and inner.y + inner.height < outer.y + outer.height + 1.0
}

// The part of the window that's below the timeline.
pub fn clear_part(tab: BrowserTab, screen: Screen) -> BoundingBox {
  timeline = tab.bounding_box(css(".timeline"))
  top = max(0.0, timeline.y + timeline.height)
  BoundingBox { ..screen.whole(), y: top, height: F64(screen.height) - top }
}

// Whether all of every match is on the screen, and below the timeline.
pub fn is_in_sight(tab: BrowserTab, screen: Screen, target: Str) -> Bool {
  clear = clear_part(tab, screen)
  tab.bounding_boxes(target).all(box => is_inside(box, clear))
}

// Scrolls the page until the target is this far from the window's top, or as near as it will go.
pub fn scroll_until(tab: BrowserTab, target: Str, y: F64) {
  tab.hover(css(".hours"))
  tab.scroll_by(css(".hours"), 0.0, tab.bounding_box(target).y - y)
}
