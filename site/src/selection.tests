// Selecting a block brings its name and chart into sight.
import test_tabs { BrowserTab, css, open_tab }
import ./driver {
  Screen, is_in_sight, notebook_tab, open_at, open_plan_by_touch, plot, scroll_until, scrub,
}

with test_tabs

// Scrolls to the target and taps it. It's true if that shows the block's name and whole chart.
fn tap_shows(tab: BrowserTab, screen: Screen, target: Str, title: Str) -> Bool {
  scroll_until(tab, target, F64(screen.height) / 2.0)
  tab.tap(target)
  expect tab.has_text(css(".inspector h2"), title)
  is_in_sight(tab, screen, css(".inspector :is(h2, .chart)"))
}

test "on a short phone, tapping any stop, or Millrace anywhere, shows its name and chart" {
  set_time_limit(240s)
  var hidden: List<(Int, Text)> = []
  for screen in [Screen(375, 553), Screen(320, 568), Screen(390, 664)] {
    tab = open_plan_by_touch(screen, 7, 0)
    stops = tab.texts(css(".stop b")).map(title => (css(".stop", showing: title), title))
    expect stops.size == 10
    elsewhere = [
      plot(:millrace),
      css("tr[data-block=millrace] .name"),
      css(".plan-line", showing: "Millrace"),
    ]
    for (target, title) in stops + elsewhere.map(target => (target, Text("Millrace"))) {
      if not tap_shows(tab, screen, target, title) { hidden.push((screen.width, title)) }
    }

    tab.close()
  }

  expect hidden == []
}

// Each kind of control that selects, for the longest explanation, and for a block that has none.
const controls: List<(Text, Text)> = [
  ("#plot-millrace .title", "Millrace"),
  ("#plot-ridge .title", "Ridge"),
  ("tr[data-block=millrace] .name", "Millrace"),
  (".picker button:first-child", "Millrace"),
  (".picker button:last-child", "Millrace"),
  ("tr[data-block=heron_flat] .spell button", "Heron Flat"),
  (".route li:first-child button", "Millrace"),
  (".plan li:nth-child(3) button", "Walnut"),
  (".plan li:first-child button", "Millrace"),
]

test "wherever she selects a block, and on any screen, its name and whole chart come into sight" {
  set_time_limit(300s)
  var hidden: List<(Int, Text)> = []
  for screen in [
    Screen(320, 568), Screen(568, 320), Screen(667, 375), Screen(844, 390), Screen(1024, 600),
    Screen(1280, 500),
  ] {
    tab = open_plan_by_touch(screen, 7, 0)
    for (selector, title) in controls {
      if not tap_shows(tab, screen, css(selector), title) { hidden.push((screen.width, selector)) }
    }

    tab.tap(notebook_tab("For tonight"))
    title = tab.texts(css(".lesson b"))[0]
    if not tap_shows(tab, screen, css(".lesson:first-child"), title) {
      hidden.push((screen.width, ".lesson"))
    }

    tab.close()
  }

  expect hidden == []
}

test "selecting by keyboard shows the name and whole chart too" {
  set_time_limit(120s)
  screen = Screen(667, 375)
  tab = open_plan_by_touch(screen, 7, 0)
  for target in [plot(:millrace), css(".route li:nth-child(2) button")] {
    tab.press_in(target, "enter")
    expect is_in_sight(tab, screen, css(".inspector :is(h2, .chart)"))
  }
}

test "selecting a spell scrolls to its explanation only if that's out of sight" {
  tab = open_at(7, 0)
  tab.resize(1440, 900)
  tab.click("School cold spell from 04:25")
  expect tab.bounding_box(css("main")).y == 0.0
  tab.resize(390, 800)
  tab.click("Quarry cold spell from 04:00")
  expect 0.0 < tab.bounding_box(css(".findings")).y < 800.0
}

test "where the whole dashboard fits the window, selecting scrolls nothing" {
  set_time_limit(120s)
  for screen in [Screen(1280, 800), Screen(1920, 1080)] {
    tab = open_tab("/")
    tab.resize(screen.width, screen.height)
    scrub(tab, 7, 0)
    tab.click("Plan")
    before = tab.bounding_boxes(css(".panel, .panel > header"))
    for (selector, _) in controls {
      tab.click(css(selector))
      expect tab.bounding_boxes(css(".panel, .panel > header")) == before
    }
  }
}
