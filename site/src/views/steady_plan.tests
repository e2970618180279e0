// The plan stays put while the clock moves.
import test_tabs { BrowserTab, css }
import ../driver { clock_text, drag_through, open_by_touch, scrub }
import ../sight_driver { Screen, is_in_sight, scroll_until }

with test_tabs

const phones = [Screen(390, 664), Screen(360, 640), Screen(390, 800)]

fn plan_under_timeline(screen: Screen, hour: Int, minute: Int) -> BrowserTab {
  tab = open_by_touch(screen.width, screen.height)
  scrub(tab, hour, minute)
  tab.tap("Plan")
  scroll_until(tab, css(".notebook"), 68.0)
  tab
}

fn shows_budget(tab: BrowserTab, screen: Screen) -> Bool {
  is_in_sight(tab, screen, css(".settings, .budget"))
}

fn shows_millrace(tab: BrowserTab, screen: Screen) -> Bool {
  is_in_sight(tab, screen, css(".plan-line", showing: "Millrace"))
}

test "on a phone, the plan stays put while she drags to dusk and back" {
  set_time_limit(240s)
  for screen in phones {
    tab = plan_under_timeline(screen, 7, 0)
    start = tab.bounding_box("Plan").y
    for (minutes, time) in [([450, 300, 150, 0], "21:00"), ([150, 300, 450, 600], "07:00")] {
      drag_through(tab, minutes, () => { expect shows_budget(tab, screen) })
      expect clock_text(tab) == time and shows_budget(tab, screen)
    }

    expect (tab.bounding_box("Plan").y - start).abs() <= 20.0 and shows_millrace(tab, screen)
    tab.close()
  }
}

test "on a phone, the plan stays in sight while she drags from 04:45 to 07:00" {
  set_time_limit(120s)
  for screen in phones {
    tab = plan_under_timeline(screen, 4, 45)
    drag_through(tab, [600], () => {})
    expect clock_text(tab) == "07:00" and shows_budget(tab, screen) and shows_millrace(tab, screen)
    tab.close()
  }
}
