// A block's tooltip under Lowest. map_zoom.tests has where it goes on the zoomed map.
import test_tabs { BrowserTab, css, role, wait }
import ../driver { laptop, open_in, open_lowest, plot, selected }

with test_tabs

fn tip(tab: BrowserTab) -> List<Text> {
  wait(1s)
  tab.texts(role(:tooltip))
}

test "pointing at a block gives the time of its lowest, and so does a screen reader" {
  tab = open_lowest(7, 0)
  tab.hover(plot(:walnut))
  expect tip(tab) == ["Lowest −2.5° at 04:10"]
  expect tab.name_of(plot(:walnut)) == "Walnut on the map: In danger. Lowest −2.5° at 04:10"
  tab.click("Now")
  tab.hover(plot(:walnut))
  expect tip(tab).is_empty()
  expect tab.name_of(plot(:walnut)) == "Walnut on the map: Safe"
}

test "a tooltip keeps up with the clock while the night plays" {
  set_time_limit(120s)
  tab = open_lowest(3, 0)
  tab.set_frame_rate(5)
  tab.click("Play")
  tab.hover(plot(:walnut))
  wait(8s)
  expect tab.texts(role(:tooltip)) == ["Lowest −2.5° at 04:10"]
}

test "a tooltip follows the pointer or the focus, and goes on Escape, on leaving or on a tap" {
  set_time_limit(120s)
  tab = open_lowest(7, 0)
  tab.resize(390, 800)
  tab.hover(plot(:walnut))
  expect tip(tab) == ["Lowest −2.5° at 04:10"]
  tab.hover(plot(:heron_flat))
  expect tip(tab) == ["Lowest −5.4° at 06:10"]
  tab.hover("Now")
  expect tip(tab).is_empty()
  tab.focus(plot(:willow))
  tab.press("tab")
  expect tip(tab) == ["Lowest −5.5° at 06:05"]
  tab.press("escape")
  expect tip(tab).is_empty()
  tab.tap(plot(:school))
  expect tip(tab).is_empty() and selected(tab) == :school
}

test "the one tooltip goes to the pointer or the keyboard, whichever moved last" {
  set_time_limit(120s)
  tab = open_in(laptop, 7, 0)
  tab.click("Lowest")
  tab.focus(plot(:long_acre))
  tab.press("tab")
  expect tip(tab) == ["Lowest −2.5° at 04:10"]
  tab.hover(plot(:heron_flat))
  expect tip(tab) == ["Lowest −5.4° at 06:10"] and tab.is_focused(plot(:walnut))
  tab.press("tab")
  expect tip(tab) == ["Lowest −1.8° at 03:05, but silent for 3 h 35"]
  expect tab.is_focused(plot(:fox_gully))
}
