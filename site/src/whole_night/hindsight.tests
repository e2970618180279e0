// The page shows all that has happened by the clock, and nothing later. Each test winds back from
// dawn, so that anything left over from a later moment would show too.
import test_tabs { BrowserTab, css }
import ../driver { open_at, scrub_to }
import ../rules/clock { at, duration_text, night_minutes, time_text }
import ../rules/units { degrees_text, water_text }
import ../story/night
import ./mishaps { Mishap, minutes_around, passed }

with test_tabs

const invented_night = night.invent()

// Each time of day that's written in these elements, as a minute of the night.
fn times_in(tab: BrowserTab, selector: Str) -> List<Int> {
  bytes = tab.texts(css(selector)).join(" ").into_bytes()
  var minutes = List<Int>()
  for colon in 2..bytes.size - 2 {
    if bytes[colon] != ':' { continue }
    hour = bytes[colon - 2..colon].utf8_lossy().parse_digits(10) else continue
    minute = bytes[colon + 1..colon + 3].utf8_lossy().parse_digits(10) else continue
    minutes.push(at(hour, minute))
  }

  minutes
}

fn entries(tab: BrowserTab, panel: Str) -> List<(Int, Text)> {
  (times, words) = (times_in(tab, "{panel} .events button"), tab.texts(css("{panel} .events p")))
  List.filled_by(words.size, index => (times[index], words[index]))
}

test "all night, the log and the timeline's ticks have just the events up to the clock" {
  set_time_limit(10m)
  tab = open_at(7, 0)
  at_dawn = entries(tab, ".notebook")

  // Nobody logs the sensors going silent and coming back, or the pond running dry.
  unlogged: List<Int> = [at(22, 30), at(22, 50), at(3, 10), at(6, 45), at(5, 40)]
  switched = invented_night.switches.map(switch => Int(switch.at))
  spoken = invented_night.notes.map(note => Int(note.at))
  expect at_dawn.map(entry => entry.0) == (unlogged + switched + spoken).sorted().reversed()

  for now in minutes_around(unlogged + switched + spoken).reversed() {
    scrub_to(tab, now)
    expect entries(tab, ".notebook") == at_dawn.filter(entry => entry.0 <= now)
    expect tab.count(css(".tick")) == switched.count(minute => minute <= now)
  }
}

fn lessons_by(now: Int) -> List<Text> {
  var lessons = mishaps.all.filter(mishap => mishap.from <= now).map(mishap => {
    "{mishap.block.title}: {mishap.cause}, {duration_text(passed(mishap.from, mishap.mended, now))}"
  })

  wasted = 13 * passed(at(0, 25), at(3, 15), now)
  if wasted > 0 { lessons.push("Willow: {water_text(wasted)} of water wasted") }
  lessons.sorted()
}

test "all night, the lessons count just what has gone wrong by the clock" {
  set_time_limit(10m)
  tab = open_at(7, 0)
  tab.click("For tonight (12)")
  for now in minutes_around(mishaps.turns() + [at(0, 25), at(3, 15)]).reversed() {
    scrub_to(tab, now)
    (blocks, costs) = (tab.texts(css(".lesson b")), tab.texts(css(".lesson small")))
    expect List.filled_by(blocks.size, i => "{blocks[i]}: {costs[i]}").sorted() == lessons_by(now)
    expect tab.is_visible("For tonight ({blocks.size})")
  }
}

fn heading_by(mishap: Mishap, now: Int) -> Text {
  length = duration_text(passed(mishap.from, mishap.until, now))
  heard = invented_night.readings.filter(reading => {
    reading.block == mishap.block and mishap.from <= reading.at < mishap.until and reading.at <= now
  })

  low = heard.min_by(reading => reading.buds)
    else return "{length} unknown, and not counted as safe"
  "{length} in danger, down to {degrees_text(low.buds)} at {time_text(low.at)}"
}

fn findings_by(mishap: Mishap, now: Int) -> List<Text> {
  first = "{mishap.cause} · {duration_text(passed(mishap.from, mishap.mended, now))}"
  if now < mishap.mended or mishap.mended == mishap.until { return [first] }
  [first, "Catching up · {duration_text(passed(mishap.mended, mishap.until, now))}"]
}

fn expect_explained(tab: BrowserTab, mishap: Mishap, now: Int) {
  end = if now < mishap.until { "now" } else { time_text(mishap.until) }
  expect tab.texts(css(".picker [aria-pressed=true]"))
    == ["{time_text(mishap.from)}–{end} {mishap.kind()}"]
  expect tab.texts(css(".explanation h3")) == [heading_by(mishap, now)]
  expect tab.texts(css(".findings b")) == findings_by(mishap, now)

  // Both dry-pond spells begin after the ledger has stopped changing.
  expect tab.texts(css(".draws dd")).join(", ")
    == if mishap.cause == "Pond ran dry" { "382.8 m³, 346.2 m³, 221.0 m³ wasted" } else { "" }
}

// The latest minute that a path reaches, or none if it's empty.
fn reach(tab: BrowserTab, selector: Str) -> Int? {
  path = tab.attribute(css(selector), "d") else panic("it isn't a path")
  commands = path.replace("M", " x").replace("L", " x").replace("H", " x").replace("V", " ")
  commands.split(' ').list().filter_map(word => (try word.strip_prefix("x")).to_int()).max()
}

fn expect_drawn_up_to(tab: BrowserTab, mishap: Mishap, now: Int) {
  is_silent = mishap.is_silence() and mishap.from <= now < mishap.until
  for line in ["buds", "open", "aloft"] {
    expect reach(tab, ".chart path.{line}") == if is_silent { mishap.from - 1 } else { now }
  }

  for bar in ["running", "down"] { expect reach(tab, ".chart path.{bar}") == now }
  for layer in ["danger", "unknown", "near"] { expect reach(tab, ".layer.is-{layer}") == now }

  begun = mishaps.all.filter(other => other.block == mishap.block and other.from <= now)
  expect tab.count(css(".band")) == begun.size
  for spell in begun {
    expect tab.attribute(css(".band[x='{spell.from}']"), "width")
      == "{passed(spell.from, spell.until, now)}"
  }
}

test "all night, each picked spell is explained and charted up to the clock, and no further" {
  set_time_limit(10m)
  tab = open_at(7, 0)
  for mishap in mishaps.all {
    scrub_to(tab, night_minutes)
    tab.click(mishap.button())
    at_dawn = entries(tab, ".explanation")
    for now in minutes_around(mishap.turns() + at_dawn.map(entry => entry.0), step: 61).reversed() {
      scrub_to(tab, now)
      expect times_in(tab, ".picker, .explanation").all(minute => minute <= now)
      expect tab.count(css(".strip button")) == mishaps.all.count(other => other.from <= now)
      expect_drawn_up_to(tab, mishap, now)
      if now < mishap.from { continue }

      expect_explained(tab, mishap, now)
      expect entries(tab, ".explanation") == at_dawn.filter(entry => entry.0 <= now)
    }
  }
}
