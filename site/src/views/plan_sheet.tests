import test_tabs { BrowserTab, css }
import ../driver { open_at, scrub }
import ../rules/estate { Block }

with test_tabs

fn open_plan(hour: Int, minute: Int) -> BrowserTab {
  tab = open_at(hour, minute)
  tab.click("Plan")
  tab
}

fn lines(tab: BrowserTab) -> List<Text> {
  List.filled_by(tab.count(css(".plan-line")), index => {
    tab.texts(css(".plan li:nth-child({index + 1}) :is(b, .gets, .facts > *)")).join(" | ")
  })
}

fn budget(tab: BrowserTab) -> Text { tab.texts(css(".budget :is(dt, dd)")).join(" ") }

fn nothing_needed(tab: BrowserTab) -> Text { tab.texts(css(".nothing-needed p")).join("") }

const whole_night: List<Text> = [
  "Millrace | Sprinklers | 00:50–06:50 | 500.5 °·min | 396.0 m³",
  "Heron Flat | Sprinklers | 01:30–06:45 | 383.0 °·min | 378.0 m³",
  "Walnut | Fan | 01:25–06:50 | 350.5 °·min",
  "School | Fan | 01:40–06:45 | 329.0 °·min",
  "Cottage | Fan | 01:55–06:45 | 252.0 °·min",
  "Long Acre | Fan | 02:05–06:40 | 215.0 °·min",
  "Quarry | Candles | 02:30–06:40 | 131.5 °·min",
  "Fox Gully | Portable fan and candles | 02:25–06:45 | 107.5 °·min | 3 h 35 silent",
  "Sun Trap | Candles | 03:15–06:40 | 34.5 °·min",
  "Chapel | Portable fan | 03:40–06:35 | 33.5 °·min",
  "Orchard | Candles | 22:30–22:50, 04:40–06:25 | 10.0 °·min | 20 min silent",
]

test "the whole night's plan fits in a full pond (case 1)" {
  tab = open_plan(7, 0)
  expect budget(tab) == "Needed 774.0 m³ Planned 774.0 m³ Left 176.0 m³"
  expect lines(tab) == whole_night
  expect tab.is_visible("Nothing needed") and nothing_needed(tab) == "Ridge, Willow, The Sink"
  expect tab.count(css(".so-far")) == 0
}

test "scrubbed back, it covers only the night so far (case 6)" {
  tab = open_plan(7, 0)
  scrub(tab, 6, 59)
  expect tab.is_visible("This covers only the night so far, to 06:59.")

  scrub(tab, 3, 0)
  expect tab.is_visible("This covers only the night so far, to 03:00.")
  expect budget(tab) == "Needed at least 251.0 m³ Planned 251.0 m³ Left 699.0 m³"
  expect lines(tab) == [
    "Millrace | Sprinklers | 00:50 onward | 33.0 °·min | 143.0 m³",
    "Orchard | Candles | 22:30–22:50 | 10.0 °·min | 20 min silent",
    "Heron Flat | Sprinklers | 01:30 onward | 9.0 °·min | 108.0 m³",
    "Walnut | Fan | 01:25 onward | 3.0 °·min",
    "School | Fan | 01:40 onward | 2.0 °·min",
    "Quarry | Candles | 02:30 onward | 0.0 °·min",
    "Long Acre | Fan | 02:05 onward | 0.0 °·min",
    "Fox Gully | Portable fan | 02:25 onward | 0.0 °·min",
    "Cottage | Fan | 01:55 onward | 0.0 °·min",
  ]

  scrub(tab, 22, 30)
  expect lines(tab).is_empty()
    and nothing_needed(tab) == Block.all.map(block => block.title).join(", ")
  expect budget(tab) == "Needed 0.0 m³ Planned 0.0 m³ Left 950.0 m³"
  scrub(tab, 22, 31)
  expect lines(tab) == ["Orchard | Candles | 22:30 onward | 0.5 °·min | 1 min silent"]
}

test "selecting a line selects its block" {
  tab = open_plan(7, 0)
  tab.click(css(".plan-line b", text: "Chapel"))
  expect tab.texts(css("tr.chosen .name b")) == ["A2"]
  expect tab.texts(css(".plan-line[aria-pressed=true] b")) == ["Chapel"]
}
