// The page as a whole. Each panel's tests are beside it, in views/.
import test_tabs { css, open_tab, wait }
import ./driver {
  budget, clock_text, enter_water, fans_field, forecast_field, laptop, notebook_tab, on_map,
  open_at, open_in, plan_lines, select, selected, water_field,
}

with test_tabs

test "the page opens paused, in the thick of the night" {
  tab = open_tab("/")
  wait(2s)
  expect clock_text(tab) == "04:45" and tab.is_visible("1 h 35 to sunrise")
  expect tab.texts(css(".census dt")) == ["In danger", "Near limit", "Unknown", "Safe"]

  // Quarry and School are in danger. Chapel, Sun Trap, Walnut and Orchard are near it.
  expect tab.texts(css(".census dd")) == ["2", "4", "1", "7"]
}

test "the README's example runs as it's written" {
  set_time_limit(120s)
  tab = open_tab("/")
  tab.set_frame_rate(4)
  tab.click("From dusk")
  wait(61s)
  expect clock_text(tab) == "07:00" and tab.is_visible("Ran dry at 05:40")

  tab.click("Lowest")
  expect on_map(tab, :millrace).starts_with("−5.3° | danger")
  expect on_map(tab, :sink).starts_with("−5.5° | safe")

  stops = tab.texts(css(".stop b"))
  expect stops.size == 10 and stops[..3] == ["Millrace", "Heron Flat", "Fox Gully"]

  tab.click(css(".stop b", text: "Millrace"))
  expect tab.is_visible("1 h 00 in danger, down to −5.3° at 06:10")
  expect tab.texts(css(".findings b")) == ["Pond ran dry · 1 h 00"]
  expect tab.texts(css(".draws :is(dt, dd)"))[4..] == ["Willow", "221.0 m³ wasted"]

  tab.click(notebook_tab("For tonight"))
  expect tab.texts(css(".lesson b"))[0] == "Willow"
  expect tab.texts(css(".lesson span"))[0].starts_with("Tag this valve and keep it shut.")

  tab.click("Plan")
  expect budget(tab) == "Needed 774.0 m³ Planned 774.0 m³ Left 176.0 m³"
  enter_water(tab, "390")
  expect budget(tab).ends_with("Short 384.0 m³")
  [millrace, heron_flat, ..] = plan_lines(tab) else panic("both blocks need protection")
  expect millrace.starts_with("Millrace | Portable fan and candles |")
  expect millrace.ends_with("Keep valve shut") and heron_flat.starts_with("Heron Flat | Sprinklers")
}

test "a reload forgets the clock, the selection, the notebook's tab and the plan's settings" {
  tab = open_in(laptop, 3, 0)
  tab.click("Plan")
  enter_water(tab, "250.0")
  tab.type(forecast_field, "−1.5°")
  tab.type(fans_field, "5")
  select(tab, :millrace)
  tab.reload()
  expect clock_text(tab) == "04:45" and selected(tab) == :walnut
  expect tab.texts(css("[role=tab][aria-selected=true]")) == ["Radio and log"]

  tab.click("Plan")
  expect [forecast_field, water_field, fans_field].map(field => tab.value(field))
    == ["0", "950", "2"]
  expect budget(tab) == "Needed at least 492.5 m³ Planned 492.5 m³ Left 457.5 m³"
}

test "nothing spills sideways, from a phone to a wide screen" {
  tab = open_at(7, 0)
  for width in [390, 720, 1024, 1260, 1400, 1920] {
    tab.resize(width, 900)
    expect not tab.overflows_horizontally(css("html"))
    expect tab.bounding_box(css(".blocks table")).width <= tab.bounding_box(css(".blocks")).width
  }
}

test "no panel's words or figures run past its edge, at any width" {
  set_time_limit(120s)
  tab = open_at(6, 40)
  tab.click("Millrace cold spell from 05:45")

  // These are the small phones, and the narrowest that each layout gets.
  for width in [320, 360, 375, 390, 640, 700, 840, 1240, 1400] {
    tab.resize(width, 900)
    for name in ["blocks", "pond", "route", "inspector", "notebook"] {
      panel = tab.bounding_box(css(".panel.{name}"))
      parts = tab.bounding_boxes(css(".panel.{name} :is(span, strong, small, button, p, dd)"))
      cut_off = parts.count(part => part.x + part.width > panel.x + panel.width)
      expect not parts.is_empty() and (width, name, cut_off) == (width, name, 0)
    }
  }
}

test "the keys move the clock, and stop at the end of the night" {
  tab = open_at(6, 30)
  for (key, time) in [
    ("j", "06:15"), (",", "06:14"), ("n", "06:20"), (".", "06:21"), ("p", "06:20"), ("l", "06:35"),
    ("l", "06:50"), ("l", "07:00"),
  ] {
    tab.press(key)
    expect clock_text(tab) == time
  }

  tab.press("k")
  expect tab.is_visible("Pause")
}

test "clicking about at random breaks nothing" {
  set_time_limit(120s)
  tab = open_tab("/")
  tab.set_frame_rate(4)
  tab.run_random_steps(60)
}
