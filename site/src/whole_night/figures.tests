// The proofs stop at the snapshot. This reads its figures back from the page all through the night,
// and compares them with a plain model that uses none of the rules' code.
import test_tabs { BrowserTab, css, open_tab }
import ../driver { on_map, row_text, scrub_to }
import ../rules/clock { at, duration_text, time_text }
import ../rules/estate { Block }
import ../rules/units { degrees_text, difference_text, tenths_text, water_text }
import ./mishaps { minutes_around, passed }
import ./readings { heard }

with test_tabs

table limit(block: Block) -> Int {
  :willow or :sink                                 => -94
  :ridge or :orchard                               => -35
  :chapel or :fox_gully or :cottage or :heron_flat => -22
  :long_acre or :school or :millrace               => -17
  :sun_trap or :quarry or :walnut                  => -11
}

fn margin(block: Block, minute: Int) -> Int? { (try heard(block, minute)).buds - limit(block) }

fn tone(block: Block, minute: Int) -> Str {
  spare = margin(block, minute) else return "unknown"
  if spare > 10 { "safe" } else if spare > 0 { "near" } else { "danger" }
}

fn minutes_in(wanted: Str, block: Block, now: Int) -> Int {
  List.filled_by(now, minute => minute).count(minute => tone(block, minute) == wanted)
}

fn cold(block: Block, now: Int) -> Int {
  List.filled_by(now, minute => max(0, -(margin(block, minute) else 0))).sum()
}

fn expect_rows(tab: BrowserTab, now: Int) {
  for block in Block.all {
    row = row_text(tab, block)
    readings = match heard(block, now) {
      some(reading) => [
        degrees_text(reading.buds),
        difference_text(reading.buds - limit(block)),
        difference_text(reading.aloft - reading.open),
      ].join(" | ")
      none => "? | Silent | ?"
    }

    expect row.contains("{degrees_text(limit(block))} | {readings} | ")
    for (column, wanted) in [(5, "danger"), (6, "unknown")] {
      minutes = minutes_in(wanted, block, now)
      expect row.split_text(" | ").list()[column]
        == if minutes == 0 { "–" } else { duration_text(minutes) }
    }
  }
}

fn expect_tones(tab: BrowserTab, now: Int) {
  for wanted in ["danger", "near", "unknown", "safe"] {
    blocks = Block.all.filter(block => tone(block, now) == wanted)
    expect tab.texts(css("tr.is-{wanted} .name b")) == blocks.map(block => Text(block.code))
    expect tab.texts(css(".plot.is-{wanted} .title")) == blocks.map(block => Text(block.title))
    expect tab.texts(css(".census .is-{wanted} dd")) == ["{blocks.size}"]
    expect tab.count(css("tr.is-{wanted} .spell.is-{wanted}:last-child")) == blocks.size
  }
}

fn has_been(wanted: Str, block: Block, now: Int) -> Bool { minutes_in(wanted, block, now + 1) > 0 }

fn evidence(block: Block, now: Int) -> Text {
  var parts = List<Text>()
  if has_been("danger", block, now) { parts.push("{tenths_text(cold(block, now))} °·min") }
  if has_been("unknown", block, now) {
    parts.push("{duration_text(minutes_in("unknown", block, now))} silent")
  }

  parts.join(", ")
}

// Only Millrace has two spells, both cold and with different causes. Catching up never weighs most.
fn worst_cause(block: Block, now: Int) -> Text {
  begun = mishaps.all.filter(mishap => mishap.block == block and mishap.from <= now)
  worst = begun.max_by(mishap => cold(block, min(now, mishap.mended)) - cold(block, mishap.from))
  worst?.cause else panic("every stop has had a spell")
}

fn expect_route(tab: BrowserTab, now: Int) {
  stops = Block.all
    .filter(block => has_been("danger", block, now) or has_been("unknown", block, now))
    .sorted_by(block => -cold(block, now) - 5 * minutes_in("unknown", block, now))
  expect tab.texts(css(".stop b")) == stops.map(block => Text(block.title))
  expect tab.texts(css(".stop small")) == stops.map(block => worst_cause(block, now))
  expect tab.texts(css(".evidence")) == stops.map(block => evidence(block, now))
  expect tab.count(css(".pin")) == stops.size
}

// When the valves were opened, and when they were shut or clogged.
const valve_times: List<Int> = [at(23, 50), at(0, 20), at(0, 25), at(2, 35), at(3, 10), at(3, 15)]

fn expect_pond(tab: BrowserTab, now: Int) {
  // At 05:39 there's 0.8 m³ left. It all goes to Millrace, which is first in the estate's order.
  is_dry = now >= at(5, 40)
  dregs = if is_dry { 8 } else { 0 }
  given: List<Int> = [
    11 * (passed(at(23, 50), at(2, 35), now) + passed(at(3, 10), at(5, 39), now)) + dregs,
    12 * passed(at(0, 20), at(5, 39), now),
    13 * passed(at(0, 25), at(3, 15), now),
  ]
  expect tab.texts(css(".ledger dd")) == (given + [given.sum()]).map(tenths_text)
  expect tab.texts(css(".pond .level")) == [water_text(9500 - given.sum())]
  expect tab.is_visible("Ran dry at 05:40") == is_dry
  expect row_text(tab, :heron_flat).contains("Water on") == (at(0, 20) <= now < at(5, 39))
  expect row_text(tab, :heron_flat).contains("No water") == (now >= at(5, 39))
}

test "all night, the rows, the map, the route and the pond agree with a plain model" {
  set_time_limit(5m)
  tab = open_tab("/")
  for now in minutes_around(mishaps.turns() + valve_times + [at(5, 39), at(5, 40), at(7, 0)]) {
    scrub_to(tab, now)
    expect_rows(tab, now)
    expect_tones(tab, now)
    expect_route(tab, now)
    expect_pond(tab, now)
  }
}

fn lowest_on_map(block: Block, now: Int) -> Text {
  var low = heard(block, 0) else panic("every sensor reports at dusk")
  for minute in 1..=now {
    if heard(block, minute) is some(reading) and reading.buds < low.buds { low = reading }
  }

  (figure, color) = (degrees_text(low.buds), tone(block, low.at))
  detail = "Lowest {figure} at {time_text(low.at)}"
  if not has_been("unknown", block, now) { return "{figure} | {color} | {detail}" }
  silence = duration_text(minutes_in("unknown", block, now))
  "{figure} | {color.replace("safe", "unknown")} | was-silent | {detail}, but silent for {silence}"
}

test "from dawn back to dusk, the map's lowest temperatures agree with a plain model" {
  set_time_limit(5m)
  tab = open_tab("/")
  tab.click("Lowest")
  for now in minutes_around(mishaps.turns() + [at(7, 0)]).reversed() {
    scrub_to(tab, now)
    for block in Block.all { expect on_map(tab, block) == lowest_on_map(block, now) }
  }
}
