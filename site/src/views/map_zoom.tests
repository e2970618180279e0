// The zoomed map moves for the keyboard, and stays where it is for the pointer.
import test_tabs { BoundingBox, BrowserTab, css, role, wait }
import ../driver {
  Screen, is_in_sight, is_inside, laptop, map_frame, open_in, plot, press_and_settle, selected,
}
import ../rules/estate { Block }

with test_tabs

fn zoomed_lowest(screen: Screen, clicks: Int) -> BrowserTab {
  tab = open_in(screen, 7, 0)
  tab.click("Lowest")
  for _ in 0..clicks {
    tab.click("Zoom in")
    wait(1s)
  }

  tab
}

fn words_on(block: Block) -> Text { css("#plot-{block.name} :is(.title, .degrees)") }

fn map_shows(tab: BrowserTab, block: Block) -> Bool {
  map = tab.bounding_box(map_frame)
  tab.bounding_boxes(words_on(block)).all(words => is_inside(words, map))
}

fn widened(box: BoundingBox, by_pixels: F64) -> BoundingBox {
  BoundingBox {
    x: box.x - by_pixels,
    y: box.y - by_pixels,
    width: box.width + 2.0 * by_pixels,
    height: box.height + 2.0 * by_pixels,
  }
}

// The tooltip is the block's own, and it's next to both the block and the map.
fn has_tip_beside(tab: BrowserTab, block: Block) -> Bool {
  [words] = tab.texts(role(:tooltip)) else return false
  tip = widened(tab.bounding_box(css(".floating-panel")), 10.0)
  tab.name_of(plot(block)).ends_with(words)
    and tip.overlaps(tab.bounding_box(plot(block)))
    and tip.overlaps(tab.bounding_box(map_frame))
}

test "the zoomed map moves to show each block that the keyboard reaches" {
  set_time_limit(120s)
  tab = zoomed_lowest(laptop, 1)
  ridge_width = tab.bounding_box(css("#plot-ridge .ground")).width
  for block in Block.all.reversed() {
    press_and_settle(tab, "shift+tab")
    expect tab.is_focused(plot(block)) and map_shows(tab, block) and has_tip_beside(tab, block)
    expect is_inside(tab.bounding_box(map_frame), tab.bounding_box(css(".zoomable-picture")))
    if block == :sink {
      expect tab.texts(words_on(block)) == ["The Sink", "−5.5°"]
      expect tab.texts(role(:tooltip)) == ["Lowest −5.5° at 06:05"]
    }
  }

  expect (tab.bounding_box(css("#plot-ridge .ground")).width - ridge_width).abs() < 0.01
  expect selected(tab) == :walnut
}

test "under Now the map moves for the keyboard too, and there's no tooltip" {
  set_time_limit(120s)
  tab = open_in(laptop, 7, 0)
  tab.click("Zoom in")
  wait(1s)
  expect not map_shows(tab, :sink)
  press_and_settle(tab, "shift+tab")
  expect map_shows(tab, :sink) and tab.texts(words_on(:sink)) == ["The Sink", "1.5°"]
  expect tab.count(role(:tooltip)) == 0
}

test "at any zoom, a block that the keyboard reaches is in sight, with its tooltip beside it" {
  set_time_limit(1200s)
  var hidden: List<(Int, Int, Block)> = []
  for (screen, clicks) in [
    (laptop, 2), (laptop, 3), (Screen(320, 568), 1), (Screen(844, 390), 0),
    (Screen(844, 390), 2), (Screen(844, 390), 3),
  ] {
    tab = zoomed_lowest(screen, clicks)

    // The blocks pass under the pointer, which mustn't take the tooltip from the keyboard.
    tab.hover(map_frame)
    tab.focus(map_frame)
    for block in Block.all {
      press_and_settle(tab, "tab")
      is_shown = map_shows(tab, block)
        and is_in_sight(tab, screen, words_on(block))
        and is_in_sight(tab, screen, css(".floating-panel"))
      if not (is_shown and has_tip_beside(tab, block)) {
        hidden.push((screen.width, clicks, block))
      }
    }

    tab.close()
  }

  expect hidden == []
}

test "a block that's partly outside the map has its tooltip beside it, and a click doesn't move it" {
  set_time_limit(120s)
  tab = zoomed_lowest(laptop, 2)
  before = tab.bounding_boxes(css(".plot .ground"))
  map = tab.bounding_box(map_frame)
  for (block, share) in [(Block.school, 0.15), (:heron_flat, 0.85)] {
    tab.point_at(map_frame, map.width * share, map.height - 10.0)
    wait(1s)
    expect has_tip_beside(tab, block) and not map_shows(tab, block)
    tab.pointer_down()
    tab.pointer_up()
    wait(1s)
    expect selected(tab) == block
    expect tab.bounding_boxes(css(".plot .ground")) == before
  }
}
