import test_tabs { BrowserTab, css, wait }
import ../driver {
  budget, clock_text, enter_water, fans_field, forecast_field, nothing_needed, open_plan,
  plan_lines, scrub, selected, water_field,
}
import ../rules/estate { Block }

with test_tabs

const lines_at_dawn: List<Text> = [
  "Millrace | Sprinklers | 00:50–06:50 | 500.5 °·min | 396.0 m³",
  "Heron Flat | Sprinklers | 01:30–06:45 | 383.0 °·min | 378.0 m³",
  "Walnut | Fan | 01:25–06:50 | 350.5 °·min",
  "School | Fan | 01:40–06:45 | 329.0 °·min",
  "Cottage | Fan | 01:55–06:45 | 252.0 °·min",
  "Long Acre | Fan | 02:05–06:40 | 215.0 °·min",
  "Quarry | Candles | 02:30–06:40 | 131.5 °·min",
  "Fox Gully | Portable fan and candles | 02:25–06:45 | 107.5 °·min | 3 h 35 silent",
  "Sun Trap | Candles | 03:15–06:40 | 34.5 °·min",
  "Chapel | Portable fan | 03:40–06:35 | 33.5 °·min",
  "Orchard | Candles | 22:30–22:50, 04:40–06:25 | 10.0 °·min | 20 min silent",
]

test "the whole night's plan fits in a full pond" {
  tab = open_plan(7, 0)
  expect budget(tab) == "Needed 774.0 m³ Planned 774.0 m³ Left 176.0 m³"
  expect plan_lines(tab) == lines_at_dawn
  expect tab.is_visible("Nothing needed") and nothing_needed(tab) == "Ridge, Willow, The Sink"
  expect tab.count(css(".so-far")) == 0
}

test "a cubic meter too little costs Heron Flat all of its water" {
  tab = open_plan(7, 0)
  enter_water(tab, "774")
  expect budget(tab) == "Needed 774.0 m³ Planned 774.0 m³ Left 0.0 m³"
    and plan_lines(tab) == lines_at_dawn

  enter_water(tab, "773")
  var expected = lines_at_dawn
  expected[1] = "Heron Flat | Portable fan | 01:30–06:45 | 383.0 °·min | 378.0 m³ | Keep valve shut"
  expected[9] = "Chapel | Candles | 03:40–06:35 | 33.5 °·min"
  short_budget = "Needed 774.0 m³ Planned 396.0 m³ Left 377.0 m³ Short 1.0 m³"
  expect budget(tab) == short_budget and plan_lines(tab) == expected

  for refused in ["951", "−1", "-1", "77.5", ""] {
    enter_water(tab, refused)
    expect budget(tab) == short_budget
      and plan_lines(tab) == expected
      and tab.value(water_field) == "773"
    expect tab.is_visible("Water at dusk is a whole number from 0 to 950. It's still 773 m³.")
  }

  enter_water(tab, "0")
  expect budget(tab) == "Needed 774.0 m³ Planned 0.0 m³ Left 0.0 m³ Short 774.0 m³"
  expect tab.count(css(".refusal")) == 0
}

test "a refused entry leaves nothing behind, though it's typed key by key as the night plays" {
  tab = open_plan(3, 0)
  enter_water(tab, "773")
  tab.click("Play")
  tab.type(water_field, "")
  for key in ["7", "7", ".", "5"] {
    tab.press(key)
    wait(200ms)
  }

  expect tab.value(water_field) == "77.5"
  tab.click("Pause")
  expect tab.value(water_field) == "773"
}

// All the words of the other panels.
fn outside_plan(tab: BrowserTab) -> List<Text> {
  tab.texts(css(".top-bar, .panel:not(.notebook), [role=tab]"))
}

test "a smaller need still fits, and the settings change nothing outside the plan" {
  tab = open_plan(7, 0)
  before = outside_plan(tab)
  enter_water(tab, "390")
  tab.type(fans_field, "0")
  var expected = lines_at_dawn
  expected[0] = "Millrace | Candles | 00:50–06:50 | 500.5 °·min | 396.0 m³ | Keep valve shut"
  expected[7] = "Fox Gully | Candles | 02:25–06:45 | 107.5 °·min | 3 h 35 silent"
  expected[9] = "Chapel | Candles | 03:40–06:35 | 33.5 °·min"
  expect plan_lines(tab) == expected
  expect budget(tab) == "Needed 774.0 m³ Planned 378.0 m³ Left 12.0 m³ Short 384.0 m³"
  expect tab.texts(css(".ledger .total dd")) == ["950.0"]

  tab.type(forecast_field, "−4.0°")
  expect outside_plan(tab) == before
}

test "a night two degrees colder outlasts the pond" {
  tab = open_plan(7, 0)
  tab.type(forecast_field, "−2.0°")
  expect budget(tab) == "Needed at least 1016.5 m³ Planned 500.5 m³ Left 449.5 m³ Short 66.5 m³"
  shown = plan_lines(tab)
  expect shown[..3] == [
    "Millrace | Sprinklers | 23:25 onward | 1190.0 °·min | 500.5 m³",
    "Heron Flat | Portable fan and candles | 23:50 onward | 1013.0 °·min | 516.0 m³ | Keep valve shut",
    "Walnut | Fan and candles | 23:45 onward | 977.5 °·min",
  ]
  for (start, stake) in [
    ("Chapel | Portable fan and candles |", "375.0"),
    ("Fox Gully | Candles |", "188.5"),
  ] {
    expect shown.any(line => line.starts_with(start) and line.contains("| {stake} °·min"))
  }

  expect shown.last() == "Ridge | Candles | 04:55–06:25 | 0.0 °·min"
}

test "a night four degrees warmer still protects the silent blocks" {
  tab = open_plan(7, 0)
  tab.type(forecast_field, "+4.0°")
  expect plan_lines(tab) == [
    "Fox Gully | Candles | 03:10–06:45 | 107.5 °·min | 3 h 35 silent",
    "Orchard | Candles | 22:30–22:50 | 10.0 °·min | 20 min silent",
    "Millrace | Sprinklers | 06:10–06:15 | 0.0 °·min | 5.5 m³",
  ]
}

test "scrubbed back, it covers only the night so far" {
  tab = open_plan(7, 0)
  scrub(tab, 6, 59)
  expect tab.is_visible("This covers only the night so far, to 06:59.")

  scrub(tab, 3, 0)
  expect tab.is_visible("This covers only the night so far, to 03:00.")
  expect budget(tab) == "Needed at least 251.0 m³ Planned 251.0 m³ Left 699.0 m³"
  expect plan_lines(tab) == [
    "Millrace | Sprinklers | 00:50 onward | 33.0 °·min | 143.0 m³",
    "Orchard | Candles | 22:30–22:50 | 10.0 °·min | 20 min silent",
    "Heron Flat | Sprinklers | 01:30 onward | 9.0 °·min | 108.0 m³",
    "Walnut | Fan | 01:25 onward | 3.0 °·min",
    "School | Fan | 01:40 onward | 2.0 °·min",
    "Quarry | Candles | 02:30 onward | 0.0 °·min",
    "Long Acre | Fan | 02:05 onward | 0.0 °·min",
    "Fox Gully | Portable fan | 02:25 onward | 0.0 °·min",
    "Cottage | Fan | 01:55 onward | 0.0 °·min",
  ]

  scrub(tab, 22, 30)
  expect plan_lines(tab).is_empty()
    and nothing_needed(tab) == Block.all.map(block => block.title).join(", ")
  expect budget(tab) == "Needed 0.0 m³ Planned 0.0 m³ Left 950.0 m³"
  scrub(tab, 22, 31)
  expect plan_lines(tab) == ["Orchard | Candles | 22:30 onward | 0.5 °·min | 1 min silent"]
}

test "selecting a line selects its block" {
  tab = open_plan(7, 0)
  tab.click(css(".plan-line b", text: "Chapel"))
  expect selected(tab) == :chapel
  expect tab.texts(css(".plan-line[aria-pressed=true] b")) == ["Chapel"]
}

test "the forecast and the fans offer just the values that are allowed" {
  tab = open_plan(7, 0)
  expect [forecast_field, water_field, fans_field].map(field => tab.value(field))
    == ["0", "950", "2"]
  expect tab.texts(css(".settings label:first-child option")).join(" ")
    == "−4.0° −3.5° −3.0° −2.5° −2.0° −1.5° −1.0° −0.5° 0.0° "
      + "+0.5° +1.0° +1.5° +2.0° +2.5° +3.0° +3.5° +4.0°"
  expect tab.texts(css(".settings label:last-child option")).join(" ") == "0 1 2 3 4 5"
}

test "the settings survive playing, scrubbing and leaving the plan" {
  tab = open_plan(7, 0)
  tab.type(forecast_field, "−1.5°")
  tab.type(fans_field, "5")
  enter_water(tab, "500")
  at_dawn = (budget(tab), plan_lines(tab))

  scrub(tab, 21, 0)
  tab.click("Radio and log")
  scrub(tab, 6, 55)
  tab.click("Plan")
  tab.click("Play")
  wait(1s)
  expect clock_text(tab) == "07:00" and (budget(tab), plan_lines(tab)) == at_dawn
  expect [forecast_field, water_field, fans_field].map(field => tab.value(field))
    == ["-15", "500", "5"]
}

test "nothing in the plan or its tab runs past the panel's edge, at any width" {
  set_time_limit(120s)
  tab = open_plan(6, 59)
  tab.type(forecast_field, "−4.0°")
  enter_water(tab, "951")
  for width in [320, 390, 700, 1240, 1400, 1920] {
    tab.resize(width, 900)
    panel = tab.bounding_box(css(".notebook [role=tabpanel]"))
    parts = tab.bounding_boxes(css(".notebook :is(button, select, input, span, small, p, dd)"))
    cut_off = parts.count(part => part.x + part.width > panel.x + panel.width + 0.5)
    expect not parts.is_empty() and (width, cut_off) == (width, 0)
    expect not tab.overflows_horizontally(css("html"))
    expect not tab.overflows_horizontally(css(".notebook [role=tabpanel]"))
  }
}

test "on a phone, she can drag along the timeline with the plan in sight" {
  set_time_limit(120s)
  tab = open_plan(7, 0)
  tab.resize(390, 800)
  tab.focus(fans_field)
  sky = tab.bounding_box(css(".sky"))
  tab.point_at(css(".sky"), sky.width * 0.9, 20.0)
  tab.pointer_down()
  tab.point_at(css(".sky"), sky.width * 0.6, 20.0)
  tab.pointer_up()
  expect tab.is_visible("This covers only the night so far, to 03:00.")
  expect 0.0 <= tab.bounding_box(css(".sky")).y < tab.bounding_box(css(".budget")).y < 780.0
}
