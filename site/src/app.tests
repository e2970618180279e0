import test_tabs { css, open_tab, wait }
import ./driver { clock_text, open_at, scrub }

with test_tabs

test "the page opens paused, in the thick of the night" {
  tab = open_tab("/")
  wait(2s)
  expect clock_text(tab) == "04:45" and tab.is_visible("1 h 35 to sunrise")
  expect tab.texts(css(".census dt")) == ["In danger", "Near limit", "Unknown", "Safe"]

  // Quarry and School are in danger. Chapel, Sun Trap, Walnut and Orchard are near it.
  expect tab.texts(css(".census dd")) == ["2", "4", "1", "7"]
}

test "the clock runs at the chosen speed until it's paused" {
  tab = open_tab("/")
  tab.click("From dusk")
  wait(1050ms)
  expect clock_text(tab) == "21:10"
  tab.click("2 min/s")
  wait(2s)
  tab.click("Pause")
  wait(2s)
  expect clock_text(tab) == "21:14"
}

test "scrubbing pauses the replay" {
  tab = open_tab("/")
  tab.click("Play")
  wait(500ms)
  scrub(tab, 1, 0)
  wait(1s)
  expect clock_text(tab) == "01:00" and tab.is_visible("Play")
}

test "the replay stops at 07:00, and Play then starts it over" {
  tab = open_at(6, 55)
  tab.click("Play")
  wait(2s)
  expect clock_text(tab) == "07:00" and tab.is_visible("The sun is up")
  tab.click("Play")
  wait(550ms)
  expect clock_text(tab) == "21:05"
}

test "the event buttons step through the log, and stop at the ends of the night" {
  tab = open_at(2, 35)
  tab.click("Next event")
  expect clock_text(tab) == "02:38"
  tab.click("Previous event")
  tab.click("Previous event")
  expect clock_text(tab) == "02:10"
  scrub(tab, 6, 58)
  tab.click("Next event")
  expect clock_text(tab) == "07:00"
  scrub(tab, 21, 0)
  tab.click("Previous event")
  expect clock_text(tab) == "21:00"
}

test "the event buttons stop where a sensor went silent" {
  tab = open_at(22, 15)
  tab.click("Next event")
  expect clock_text(tab) == "22:30"
  expect tab.texts(css(".notebook .events p"))[0] == "Orchard sensor went silent."
}

test "the event buttons visit every time in the log, forward and back" {
  set_time_limit(120s)
  tab = open_at(7, 0)
  var times: List<Text> = ["07:00"]
  for time in tab.texts(css(".notebook .events button")) {
    if not times.has(time) { times.push(time) }
  }

  expect times.last() == "21:00"
  for (button, stops) in [("Previous event", times), ("Next event", times.reversed())] {
    for time in stops[1..] {
      tab.click(button)
      expect clock_text(tab) == time
    }
  }
}

test "the timeline draws only what has happened" {
  // Walnut fell into danger at 02:25, and Millrace at 02:40. Orchard was silent from 22:30 to
  // 22:50.
  tab = open_at(3, 0)
  expect tab.attribute(css(".layer.is-danger"), "d") == "M0 0H325V-1H340V-2H360V0Z"
  expect tab.attribute(css(".layer.is-unknown"), "d") == "M0 0H90V-1H110V0H325V-1H340V-2H360V0Z"
  expect (tab.count(css(".tick")), tab.count(css(".tick.fault"))) == (8, 2)

  // Walnut was near its limit from 01:25, and School from 01:40 until its fan took hold.
  scrub(tab, 2, 0)
  expect tab.count(css(".layer")) == 3
  expect tab.attribute(css(".layer.is-near"), "d") == "M0 0H90V-1H110V0H265V-1H280V-2H285V-1H300V0Z"
}

test "nothing spills sideways, from a phone to a wide screen" {
  tab = open_at(7, 0)
  for width in [390, 720, 1024, 1260, 1400, 1920] {
    tab.resize(width, 900)
    expect not tab.overflows_horizontally(css("html"))
    expect tab.bounding_box(css(".blocks table")).width <= tab.bounding_box(css(".blocks")).width
  }
}

test "no panel's words or figures run past its edge, at any width" {
  set_time_limit(120s)
  tab = open_at(6, 40)
  tab.click("Millrace cold spell from 05:45")

  // These are the small phones, and the narrowest that each layout gets.
  for width in [320, 360, 375, 390, 640, 700, 840, 1240, 1400] {
    tab.resize(width, 900)
    for name in ["blocks", "pond", "route", "inspector", "notebook"] {
      panel = tab.bounding_box(css(".panel.{name}"))
      parts = tab.bounding_boxes(css(".panel.{name} :is(span, strong, small, button, p, dd)"))
      cut_off = parts.count(part => part.x + part.width > panel.x + panel.width)
      expect not parts.is_empty() and (width, name, cut_off) == (width, name, 0)
    }
  }
}

test "selecting a spell scrolls to its explanation only if that's out of sight" {
  tab = open_at(7, 0)
  tab.resize(1440, 900)
  tab.click("School cold spell from 04:25")
  expect tab.bounding_box(css("main")).y == 0.0
  tab.resize(390, 800)
  tab.click("Quarry cold spell from 04:00")
  expect 0.0 < tab.bounding_box(css(".findings")).y < 800.0
}

test "dragging along the timeline moves the clock with the pointer" {
  tab = open_tab("/")
  width = tab.bounding_box(css(".sky")).width
  tab.point_at(css(".sky"), width * 0.2, 20.0)
  tab.pointer_down()
  expect clock_text(tab) == "23:00"
  tab.point_at(css(".sky"), width * 0.9, 20.0)
  expect clock_text(tab) == "06:00"
  tab.pointer_up()
}

test "the keys move the clock, and stop at the end of the night" {
  tab = open_at(6, 30)
  for (key, time) in [
    ("j", "06:15"), (",", "06:14"), ("n", "06:20"), (".", "06:21"), ("p", "06:20"), ("l", "06:35"),
    ("l", "06:50"), ("l", "07:00"),
  ] {
    tab.press(key)
    expect clock_text(tab) == time
  }

  tab.press("k")
  expect tab.is_visible("Pause")
}

test "the guide gives each stage's limit" {
  tab = open_tab("/")
  tab.click("Guide")
  expect tab.texts(css(".limits dd")) == ["−9.4°", "−3.5°", "−2.2°", "−1.7°", "−1.1°"]
  tab.click("Close")
  expect tab.count(css(".guide")) == 0
  tab.press("?")
  expect tab.is_visible("Back 15 minutes")
}

test "the guide explains the map's switch, and its stripes" {
  tab = open_tab("/")
  tab.click("Guide")
  expect tab.has_text(css(".about-map"), "the lowest reading at its buds since 21:00")
  expect tab.has_text(css(".about-map"), "A striped block's sensor has been silent")
}

test "the guide explains the plan, and gives its limits" {
  tab = open_tab("/")
  tab.click("Guide")
  expect tab.is_visible("Planning tonight")
  expect tab.has_text(
    css(".about-plan"),
    "repeats last night's shape, and counts nothing after 07:00",
  )
}

test "clicking about at random breaks nothing" {
  set_time_limit(120s)
  tab = open_tab("/")
  tab.set_frame_rate(4)
  tab.run_random_steps(60)
}
