import test_tabs { css, open_tab, wait }
import ../driver { clock_text, open_at, scrub }

with test_tabs

test "the clock runs at the chosen speed until it's paused" {
  tab = open_tab("/")
  tab.click("From dusk")
  wait(1050ms)
  expect clock_text(tab) == "21:10"
  tab.click("2 min/s")
  wait(2s)
  tab.click("Pause")
  wait(2s)
  expect clock_text(tab) == "21:14"
}

test "the replay stops at 07:00, and Play then starts it over" {
  tab = open_at(6, 55)
  tab.click("Play")
  wait(2s)
  expect clock_text(tab) == "07:00" and tab.is_visible("The sun is up")
  tab.click("Play")
  wait(550ms)
  expect clock_text(tab) == "21:05"
}

test "the event buttons step through the log, and stop at the ends of the night" {
  tab = open_at(2, 35)
  tab.click("Next event")
  expect clock_text(tab) == "02:38"
  tab.click("Previous event")
  tab.click("Previous event")
  expect clock_text(tab) == "02:10"
  scrub(tab, 6, 58)
  tab.click("Next event")
  expect clock_text(tab) == "07:00"
  scrub(tab, 21, 0)
  tab.click("Previous event")
  expect clock_text(tab) == "21:00"
}

test "the event buttons stop where a sensor went silent" {
  tab = open_at(22, 15)
  tab.click("Next event")
  expect clock_text(tab) == "22:30"
  expect tab.texts(css(".notebook .events p"))[0] == "Orchard sensor went silent."
}

test "the event buttons visit every time in the log, forward and back" {
  set_time_limit(120s)
  tab = open_at(7, 0)
  var times: List<Text> = ["07:00"]
  for time in tab.texts(css(".notebook .events button")) {
    if not times.has(time) { times.push(time) }
  }

  expect times.last() == "21:00"
  for (button, stops) in [("Previous event", times), ("Next event", times.reversed())] {
    for time in stops[1..] {
      tab.click(button)
      expect clock_text(tab) == time
    }
  }
}
