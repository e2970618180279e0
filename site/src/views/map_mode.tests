// The map's switch between Now and Lowest.
import test_tabs { BrowserTab, css, open_tab, wait }
import ../driver { clock_text, notebook_tab, on_map, open_at, open_lowest, plot, scrub, selected }
import ../rules/equipment { Activity }
import ../rules/estate { Block }

with test_tabs

const key = "Lowest at the buds since 21:00"

fn mode(tab: BrowserTab) -> List<Text> { tab.texts(css(".mode [aria-pressed=true]")) }

test "at 07:00 the map shows which blocks were frosted, and which came through" {
  tab = open_lowest(7, 0)
  expect on_map(tab, :heron_flat) == "−5.4° | danger | Lowest −5.4° at 06:10"
  expect on_map(tab, :millrace) == "−5.3° | danger | Lowest −5.3° at 06:10"
  expect on_map(tab, :school) == "−3.6° | danger | Lowest −3.6° at 05:00"
  expect on_map(tab, :walnut) == "−2.5° | danger | Lowest −2.5° at 04:10"
  expect on_map(tab, :long_acre) == "−0.8° | near | Lowest −0.8° at 06:10"
  expect on_map(tab, :ridge) == "−1.3° | safe | Lowest −1.3° at 06:00"
  expect on_map(tab, :sink) == "−5.5° | safe | Lowest −5.5° at 06:05"
  expect tab.has_text(css(".map footer"), key)
  tab.click("Now")
  expect on_map(tab, :heron_flat) == "1.1° | safe"
  expect not tab.has_text(css(".map footer"), key)
}

test "a new tab opens at Now, and Millrace's sprinklers run either way" {
  tab = open_tab("/")
  spray = css("#plot-millrace .machine-running")
  expect mode(tab) == ["Now"] and on_map(tab, :millrace) == "−0.4° | safe" and tab.count(spray) == 1
  tab.click("Lowest")
  expect on_map(tab, :millrace) == "−3.6° | danger | Lowest −3.6° at 03:10"
  expect mode(tab) == ["Lowest"] and tab.count(spray) == 1
}

test "winding back forgets the later readings, and keeps the choice" {
  tab = open_lowest(7, 0)
  scrub(tab, 2, 39)
  expect mode(tab) == ["Lowest"]
  expect on_map(tab, :millrace) == "−0.4° | safe | Lowest −0.4° at 00:45"
  scrub(tab, 2, 40)
  expect on_map(tab, :millrace) == "−2.0° | danger | Lowest −2.0° at 02:40"
}

test "a lowest that's just at the limit is danger" {
  tab = open_lowest(2, 24)
  expect on_map(tab, :walnut).starts_with("−1.0° | near |")
  scrub(tab, 2, 25)
  expect on_map(tab, :walnut) == "−1.1° | danger | Lowest −1.1° at 02:25"
}

test "a lowest is near up to a degree above the limit, and no further" {
  tab = open_lowest(3, 0)
  expect on_map(tab, :school) == "−0.7° | near | Lowest −0.7° at 01:40"
  expect on_map(tab, :long_acre) == "−0.6° | safe | Lowest −0.6° at 01:55"
  tab.click("Now")
  expect (on_map(tab, :school), on_map(tab, :long_acre)) == ("0.6° | safe", "1.2° | safe")
}

test "at dusk, each block's lowest is its present reading" {
  tab = open_at(21, 0)
  present = Block.all.map(block => on_map(tab, block))
  tab.click("Lowest")
  expect Block.all.map(block => on_map(tab, block))
    == present.map(shown => "{shown} | Lowest {shown.cut(' ').0} at 21:00")
  expect present.first() == "6.5° | safe" and present.last() == "4.6° | safe"
}

test "a block that has been silent says so, and is never safe" {
  tab = open_lowest(22, 29)
  expect on_map(tab, :orchard) == "3.9° | safe | Lowest 3.9° at 22:25"
  scrub(tab, 22, 30)
  expect on_map(tab, :orchard)
    == "3.9° | unknown | was-silent | Lowest 3.9° at 22:25, but silent for 0 min"
  scrub(tab, 23, 0)
  expect on_map(tab, :orchard)
    == "3.1° | unknown | was-silent | Lowest 3.1° at 23:00, but silent for 20 min"
  scrub(tab, 7, 0)
  expect on_map(tab, :fox_gully)
    == "−1.8° | near | was-silent | Lowest −1.8° at 03:05, but silent for 3 h 35"
  tab.click("Now")
  expect on_map(tab, :fox_gully) == "2.2° | safe"
}

test "the choice survives playing and selecting, but not a reload" {
  tab = open_lowest(6, 55)
  tab.click("Play")
  wait(1s)
  tab.click(plot(:school))
  expect clock_text(tab) == "07:00" and selected(tab) == :school
  tab.press_in(plot(:willow), "enter")
  expect selected(tab) == :willow and mode(tab) == ["Lowest"]
  tab.reload()
  expect mode(tab) == ["Now"] and on_map(tab, :millrace) == "−0.4° | safe"
}

test "the switch works by keyboard, and doesn't pause the replay" {
  tab = open_tab("/")
  tab.click("Play")
  tab.focus("Now")
  tab.press("tab")
  tab.press("space")
  expect mode(tab) == ["Lowest"] and tab.is_focused("Lowest")
  tab.press("shift+tab")
  tab.press("enter")
  expect mode(tab) == ["Now"] and tab.is_visible("Pause")
}

// The words and colors outside the map, and the parts of the map that follow the clock.
fn all_but_the_blocks(tab: BrowserTab) -> List<Text> {
  outside = ":is(.top-bar, .timeline, .panel:not(.map))"
  var shown = tab.texts(css(outside)) + tab.texts(css(".pin")) + [Text(selected(tab).title)]
  for tone in ["danger", "near", "unknown", "safe"] {
    shown.push("{tab.count(css("{outside} .is-{tone}"))} {tone}")
  }

  for activity in Activity.all {
    shown += tab.texts(css(".plot:has(.machine-{activity.name}) .title")) + ["{activity.name}"]
  }

  for (selector, name) in [
    (".contour:nth-child(30)", "fill"), (".pond-water", "transform"), (".trail", "d"),
    (".chart path.buds", "d"),
  ] {
    shown.push(tab.attribute(css(selector), name) else panic("it has no {name}"))
  }

  shown
}

test "the switch changes nothing outside the map, nor its air, equipment, pond or route" {
  set_time_limit(120s)
  (present, lowest) = (open_tab("/"), open_tab("/"))
  lowest.click("Lowest")
  for (hour, minute, leaf) in [(4, 45, "Plan"), (7, 0, "For tonight"), (3, 0, "Radio")] {
    for tab in [present, lowest] {
      scrub(tab, hour, minute)
      tab.click(notebook_tab(leaf))
    }

    expect all_but_the_blocks(lowest) == all_but_the_blocks(present)
    expect on_map(lowest, :school) != on_map(present, :school)
  }
}

test "at any width, the switch and its key fit below the blocks, and using it moves nothing" {
  set_time_limit(120s)
  tab = open_at(7, 0)
  fixed = css(".panel, .mode button, .plot .ground")
  for width in [320, 390, 700, 1024, 1240, 1440, 1920] {
    tab.resize(width, 900)
    tab.click("Now")
    before = tab.bounding_boxes(fixed)
    tab.click("Lowest")
    expect tab.bounding_boxes(fixed) == before and not tab.overflows_horizontally(css("html"))

    panel = tab.bounding_box(css(".map"))
    blocks = tab.bounding_boxes(css(".plot"))
    parts = tab.bounding_boxes(css(".map footer :is(button, small)"))
    expect (blocks.size, parts.size) == (14, 6)
    for part in parts {
      expect panel.x < part.x and part.x + part.width < panel.x + panel.width
      expect part.y + part.height < panel.y + panel.height
      expect blocks.all(block => block.y + block.height < part.y)
    }
  }
}
