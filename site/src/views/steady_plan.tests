// The plan stays put while the clock moves.
import test_tabs { BrowserTab, css, wait }
import ../driver {
  Screen, clock_text, drag_through, forecast_field, is_in_sight, laptop, open_by_touch,
  open_plan_by_touch, scroll_until, scrub, scrub_to, select,
}

with test_tabs

const phones = [Screen(390, 664), Screen(360, 640), Screen(390, 800)]

fn plan_under_timeline(screen: Screen, hour: Int, minute: Int) -> BrowserTab {
  tab = open_plan_by_touch(screen, hour, minute)
  scroll_until(tab, css(".notebook"), 68.0)
  tab
}

fn shows_budget(tab: BrowserTab, screen: Screen) -> Bool {
  is_in_sight(tab, screen, css(".settings, .budget"))
}

fn shows_millrace(tab: BrowserTab, screen: Screen) -> Bool {
  is_in_sight(tab, screen, css(".plan-line", showing: "Millrace"))
}

test "on a phone, the plan stays put while she drags to dusk and back" {
  set_time_limit(240s)
  for screen in phones {
    tab = plan_under_timeline(screen, 7, 0)
    start = tab.bounding_box("Plan").y
    for (minutes, time) in [([450, 300, 150, 0], "21:00"), ([150, 300, 450, 600], "07:00")] {
      drag_through(tab, minutes, () => { expect shows_budget(tab, screen) })
      expect clock_text(tab) == time and shows_budget(tab, screen)
    }

    expect (tab.bounding_box("Plan").y - start).abs() <= 20.0 and shows_millrace(tab, screen)
    tab.close()
  }
}

test "on a phone, the plan stays in sight while she drags from 04:45 to 07:00" {
  set_time_limit(120s)
  for screen in phones {
    tab = plan_under_timeline(screen, 4, 45)
    drag_through(tab, [600], () => {})
    expect clock_text(tab) == "07:00" and shows_budget(tab, screen) and shows_millrace(tab, screen)
    tab.close()
  }
}

fn top_of(tab: BrowserTab, selector: Str) -> F64 { tab.bounding_box(css(selector)).y }

// Jumps and steps, both ways, over the minutes at which the other panels grow and shrink the most.
const wanderings = [0, 600, 91, 345, 530, 521, 465, 1, 599]

// The minutes at which the settings weren't where she left them.
fn minutes_adrift(tab: BrowserTab) -> List<Int> {
  start = top_of(tab, ".settings")
  var adrift: List<Int> = []
  for minute in wanderings {
    scrub_to(tab, minute)
    if (top_of(tab, ".settings") - start).abs() > 1.0 { adrift.push(minute) }
  }

  adrift
}

// Millrace has the longest explanation, and the coldest forecast has the longest plan.
fn longest_page(screen: Screen) -> BrowserTab {
  tab = open_by_touch(screen)
  select(tab, :millrace)
  tab.tap("Plan")
  tab.type(forecast_field, "−4.0°")
  tab
}

test "wherever she has scrolled the plan, and on any screen, the clock doesn't move it" {
  set_time_limit(300s)
  var moved: List<(Int, Int, F64)> = []
  for screen in [Screen(320, 568), Screen(430, 932), Screen(667, 375), Screen(1024, 600)] {
    tab = longest_page(screen)
    for (from, y) in [(600, 68.0), (600, -400.0), (0, 68.0), (465, 220.0)] {
      scrub_to(tab, from)
      scroll_until(tab, css(".notebook"), y)
      if not minutes_adrift(tab).is_empty() { moved.push((screen.width, from, y)) }
    }

    tab.close()
  }

  expect moved == []
}

test "on a wide screen, where the plan scrolls inside its panel, the clock doesn't move it" {
  set_time_limit(120s)
  tab = longest_page(laptop)
  scrub(tab, 7, 0)
  start = top_of(tab, ".settings")
  tab.scroll_by(css(".budget"), 0.0, 200.0)
  expect top_of(tab, ".settings") == start - 200.0 and minutes_adrift(tab) == []
}

test "the plan stays put while the night plays, and she can still scroll it" {
  set_time_limit(120s)
  tab = longest_page(Screen(390, 664))
  tab.set_frame_rate(4)
  tab.tap("30 min/s")
  wait(1s)
  tab.tap("From dusk")
  for y in [400.0, 320.0, 500.0, 200.0] {
    scroll_until(tab, css(".notebook"), y)
    wait(5500ms)
    expect (top_of(tab, ".notebook") - y).abs() <= 1.5
  }

  expect clock_text(tab) == "07:00"
}

test "an open plan doesn't pull the page away from another panel that she's reading" {
  set_time_limit(120s)
  for (screen, panel) in [
    (Screen(390, 664), ".blocks"), (Screen(390, 664), ".pond"), (Screen(1024, 768), ".inspector"),
  ] {
    tab = longest_page(screen)
    scrub(tab, 7, 0)
    scroll_until(tab, css(panel), 76.0)
    for minute in wanderings {
      scrub_to(tab, minute)
      expect is_in_sight(tab, screen, css("{panel} :is(header, thead)"))
    }

    expect (top_of(tab, panel) - 76.0).abs() <= 20.0
    tab.close()
  }
}
