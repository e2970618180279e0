import test_tabs { BrowserTab, css }
import ../driver { open_at, scrub }

with test_tabs

fn frost_height(tab: BrowserTab) -> Text? { tab.attribute(css(".frost-line"), "data-height") }

test "freezing air fills the valley from the bottom" {
  tab = open_at(23, 0)
  expect tab.count(css(".frost-line")) == 0

  // At 01:00 the floor is at −1.5° and the ridge, 48 m up, at 3.0°, so 0° is a third of the way up.
  scrub(tab, 1, 0)
  expect frost_height(tab) == "16"

  // At 03:00 they're at −3.6° and 1.2°, so it's three quarters of the way.
  scrub(tab, 3, 0)
  expect frost_height(tab) == "36"
}

test "the valley floor is painted colder than the ridge, and the pond shrinks as it drains" {
  tab = open_at(0, 0)
  expect tab.attribute(css(".contour:first-child"), "fill") == "rgb(22 33 36)"

  // The floor is at about −5.5° by 06:10, which is nearly the palest color.
  scrub(tab, 6, 10)
  expect (tab.attribute(css(".contour:nth-child(30)"), "fill") else "").starts_with("rgb(15")
  expect tab.attribute(css(".pond-water"), "transform") == "scale(0)"
}

test "the map agrees with the rows" {
  tab = open_at(4, 45)
  expect tab.texts(css(".plot .degrees")) == tab.texts(css(".blocks td strong"))
  expect tab.texts(css(".plot.is-danger .title")) == ["Quarry", "School"]
  expect tab.texts(css(".plot.is-unknown .title")) == ["Fox Gully"]
  expect tab.count(css(".plot .machine-running")) == 6
  expect tab.count(css("[data-plot=school] .machine-failed")) == 1
}

test "a block is selected on the map by the pointer or the keyboard" {
  tab = open_at(4, 45)
  tab.click("School on the map: In danger")
  expect tab.texts(css("tr.chosen .name b")) == ["B4"]
  tab.press_in("Willow on the map: Safe", "enter")
  expect tab.texts(css(".plot.chosen .title")) == ["Willow"]
  tab.press_in("Ridge on the map: Safe", "space")
  expect tab.texts(css(".plot.chosen .title")) == ["Ridge"]
}
