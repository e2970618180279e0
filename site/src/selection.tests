// Selecting a block brings its name and chart into sight.
import test_tabs { BrowserTab, css }
import ./driver { open_by_touch, scrub }
import ./map_driver { plot }
import ./sight_driver { Screen, is_in_sight, scroll_until }

with test_tabs

fn open_at_dawn(screen: Screen) -> BrowserTab {
  tab = open_by_touch(screen.width, screen.height)
  scrub(tab, 7, 0)
  tab.tap("Plan")
  tab
}

// Scrolls to the target and taps it. It's true if that shows the block's name and whole chart.
fn tap_shows(tab: BrowserTab, screen: Screen, target: Str, title: Str) -> Bool {
  scroll_until(tab, target, F64(screen.height) / 2.0)
  tab.tap(target)
  expect tab.has_text(css(".inspector h2"), title)
  is_in_sight(tab, screen, css(".inspector :is(h2, .chart)"))
}

test "on a short phone, tapping any stop, or Millrace anywhere, shows its name and chart" {
  set_time_limit(240s)
  var hidden: List<(Int, Text)> = []
  for screen in [Screen(375, 553), Screen(320, 568), Screen(390, 664)] {
    tab = open_at_dawn(screen)
    stops = tab.texts(css(".stop b")).map(title => (css(".stop", showing: title), title))
    expect stops.size == 10
    elsewhere = [
      plot(:millrace),
      css("tr[data-block=millrace] .name"),
      css(".plan-line", showing: "Millrace"),
    ]
    for (target, title) in stops + elsewhere.map(target => (target, Text("Millrace"))) {
      if not tap_shows(tab, screen, target, title) { hidden.push((screen.width, title)) }
    }

    tab.close()
  }

  expect hidden == []
}
