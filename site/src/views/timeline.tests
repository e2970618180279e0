import test_tabs { css, open_tab, wait }
import ../driver { clock_text, open_at, scrub }

with test_tabs

test "scrubbing pauses the replay" {
  tab = open_tab("/")
  tab.click("Play")
  wait(500ms)
  scrub(tab, 1, 0)
  wait(1s)
  expect clock_text(tab) == "01:00" and tab.is_visible("Play")
}

test "the timeline draws only what has happened" {
  // Walnut fell into danger at 02:25, and Millrace at 02:40. Orchard was silent from 22:30 to
  // 22:50.
  tab = open_at(3, 0)
  expect tab.attribute(css(".layer.is-danger"), "d") == "M0 0H325V-1H340V-2H360V0Z"
  expect tab.attribute(css(".layer.is-unknown"), "d") == "M0 0H90V-1H110V0H325V-1H340V-2H360V0Z"
  expect (tab.count(css(".tick")), tab.count(css(".tick.fault"))) == (8, 2)

  // Walnut was near its limit from 01:25, and School from 01:40 until its fan took hold.
  scrub(tab, 2, 0)
  expect tab.count(css(".layer")) == 3
  expect tab.attribute(css(".layer.is-near"), "d") == "M0 0H90V-1H110V0H265V-1H280V-2H285V-1H300V0Z"
}

test "dragging along the timeline moves the clock with the pointer" {
  tab = open_tab("/")
  width = tab.bounding_box(css(".sky")).width
  tab.point_at(css(".sky"), width * 0.2, 20.0)
  tab.pointer_down()
  expect clock_text(tab) == "23:00"
  tab.point_at(css(".sky"), width * 0.9, 20.0)
  expect clock_text(tab) == "06:00"
  tab.pointer_up()
}
