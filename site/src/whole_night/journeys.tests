// A moment looks the same however it's reached. One tab travels about the night, and wherever it
// stops, it's compared with a new tab that went straight there.
import test_tabs { BrowserTab, css, open_tab, wait }
import ../driver { clock_text, notebook_tab, open_at, scrub, scrub_to, select, slider_minute }
import ../rules/clock { night_minutes }
import ../rules/estate { Block }
import ./mishaps { Mishap }

with test_tabs

// What the manager has chosen to look at, apart from the time.
data Choices { picked: Mishap, shows_lessons: Bool }

fn choose(tab: BrowserTab, choices: Choices) {
  // Until the picked spell begins, the page should look as if just its block were selected.
  if slider_minute(tab) < choices.picked.from {
    select(tab, choices.picked.block)
  } else {
    tab.click(choices.picked.button())
  }

  tab.click(notebook_tab(if choices.shows_lessons { "For tonight" } else { "Radio" }))
}

const drawings: List<(Text, Text)> = [
  (".layer.is-danger", "d"),
  (".layer.is-unknown", "d"),
  (".layer.is-near", "d"),
  (".tank path", "d"),
  (".chart path.buds", "d"),
  (".chart path.open", "d"),
  (".chart path.aloft", "d"),
  (".chart path.limit", "d"),
  (".chart path.running", "d"),
  (".chart path.down", "d"),
  (".band.chosen", "x"),
  (".band.chosen", "width"),
  (".frost-line", "data-height"),
  (".frost-line", "d"),
  (".trail", "d"),
  (".contour:nth-child(30)", "fill"),
  (".pond-water", "transform"),
]

const tones: List<Text> = [
  ".is-danger", ".is-near", ".is-unknown", ".is-safe", ".machine-running", ".machine-failed",
  ".machine-dry", ".weak", ".low", ".tick",
]

// All the words on the page, its drawings, and how many things are in each color.
fn everything_shown(tab: BrowserTab) -> List<Text> {
  var shown = tab.screen().lines().map(line => Text(line))
  for (selector, name) in drawings {
    if tab.count(css(selector)) == 0 { continue }
    shown.push("{selector} {tab.attribute(css(selector), name) else panic("it has no {name}")}")
  }

  shown + tones.map(tone => "{tone} {tab.count(css(tone))}")
}

fn has_every_drawing(tab: BrowserTab) -> Bool {
  drawings.all(((selector, _)) => tab.count(css(selector)) == 1)
}

// Both tabs sort their rows by margin, so the traveler's rows have been changing places all night.
fn expect_same_as_new_tab(traveler: BrowserTab, choices: Choices) {
  direct = open_tab("/")
  scrub_to(direct, slider_minute(traveler))
  direct.click("30 min/s")
  direct.click("Margin")
  choose(direct, choices)
  expect everything_shown(traveler) == everything_shown(direct)
  direct.close()
}

fn set_out() -> BrowserTab {
  traveler = open_at(7, 0)
  traveler.set_frame_rate(5)
  traveler.click("30 min/s")
  traveler.click("Margin")
  traveler
}

test "each drawing and color that's compared is on the page" {
  tab = open_at(4, 45)
  expect has_every_drawing(tab)
  expect tones.filter(tone => tab.count(css(tone)) == 0) == [".machine-dry"]
  scrub_to(tab, night_minutes)
  expect tab.count(css(".machine-dry")) > 0
}

test "a moment looks the same whether it's jumped to, played to or wound back to" {
  set_time_limit(120s)
  played = open_tab("/")
  played.click("30 min/s")
  played.click("From dusk")
  wait(17_830ms)
  played.click("Pause")
  minute = slider_minute(played)
  expect clock_text(played) == "05:54" and has_every_drawing(played)

  jumped = open_tab("/")
  jumped.click("30 min/s")
  scrub_to(jumped, minute)
  expect everything_shown(jumped) == everything_shown(played)

  scrub(jumped, 21, 0)
  scrub(jumped, 7, 0)
  scrub_to(jumped, minute)
  expect everything_shown(jumped) == everything_shown(played)
}

test "each pause in a played night looks the same, with a spell picked and the lessons open" {
  set_time_limit(5m)
  traveler = set_out()
  picked =
    mishaps.all.first_where(mishap => mishap.block == Block.millrace) else panic("it has two")
  choices = Choices { picked, shows_lessons: true }
  choose(traveler, choices)
  scrub_to(traveler, 0)
  var pauses = 0
  while slider_minute(traveler) < night_minutes {
    traveler.click("Play")
    wait(1200ms)
    if traveler.is_visible("Pause") { traveler.click("Pause") }
    expect_same_as_new_tab(traveler, choices)
    pauses += 1
  }

  expect pauses >= 15
}

test "each spell looks the same when it's wound back to, stepped to or skipped to" {
  set_time_limit(10m)
  traveler = set_out()
  for index, picked in mishaps.all {
    choices = Choices { picked, shows_lessons: index % 2 == 0 }
    scrub_to(traveler, night_minutes)
    choose(traveler, choices)
    for now in [picked.until - 1, picked.from - 1] {
      scrub_to(traveler, now)
      expect_same_as_new_tab(traveler, choices)
    }

    // Forward into the spell's first minute, and on to the next event.
    for key in [".", "n"] {
      before = slider_minute(traveler)
      traveler.press(key)
      expect slider_minute(traveler) > before
      expect_same_as_new_tab(traveler, choices)
    }
  }
}

fn bar_sizes(tab: BrowserTab) -> List<(F64, F64)> {
  tab.bounding_boxes(css(".spell, .bar i, .weight i, .tank .water"))
    .map(box => (box.width, box.height))
}

test "the bars are as long as in a new tab, after a jump in either direction" {
  set_time_limit(5m)
  traveler = open_at(7, 0)
  traveler.resize(1440, 900)
  for now in [519, 95, 465, 0, 560, 340] {
    scrub_to(traveler, now)
    direct = open_tab("/")
    direct.resize(1440, 900)
    scrub_to(direct, now)
    expect bar_sizes(traveler) == bar_sizes(direct) and bar_sizes(direct).size > 2 * Block.all.size
    direct.close()
  }
}
