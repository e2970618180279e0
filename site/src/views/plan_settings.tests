// Entering the water at dusk.
import test_tabs { BrowserTab, css, wait }
import ../driver { clock_text, drag_to, open_by_touch }
import ../plan_driver { budget, lines, water }

with test_tabs

const full_pond = "Needed 774.0 m³ Planned 774.0 m³ Left 176.0 m³"

fn plan_on_phone() -> BrowserTab {
  tab = open_by_touch(390, 800)
  tab.tap("Plan")
  tab
}

fn is_refused(tab: BrowserTab) -> Bool { tab.count(css(".refusal")) > 0 }

test "a finger on the timeline takes the water that she typed" {
  set_time_limit(120s)
  tab = plan_on_phone()
  tab.type(water, "390")
  drag_to(tab, 7, 0)
  expect clock_text(tab) == "07:00" and tab.value(water) == "390"
  expect budget(tab) == "Needed 774.0 m³ Planned 378.0 m³ Left 12.0 m³ Short 384.0 m³"
  expect lines(tab)[..2] == [
    "Millrace | Portable fan and candles | 00:50–06:50 | 500.5 °·min | 396.0 m³ | Keep valve shut",
    "Heron Flat | Sprinklers | 01:30–06:45 | 383.0 °·min | 378.0 m³",
  ]
}

test "a finger on the timeline refuses too much water" {
  set_time_limit(120s)
  tab = plan_on_phone()
  tab.type(water, "951")
  drag_to(tab, 7, 0)
  expect tab.value(water) == "950" and is_refused(tab) and budget(tab) == full_pond
}

test "typing 951 slowly as the night plays never leaves 95" {
  set_time_limit(120s)
  tab = plan_on_phone()
  tab.set_frame_rate(5)
  tab.tap("Play")
  tab.type(water, "")
  for key in ["9", "5", "1"] {
    tab.press(key)
    wait(1s)
    expect not budget(tab).contains("Short") and not is_refused(tab)
  }

  expect tab.value(water) == "951"
  tab.press("enter")
  expect tab.value(water) == "950" and is_refused(tab) and tab.is_visible("Pause")
  drag_to(tab, 7, 0)
  expect budget(tab) == full_pond
}
