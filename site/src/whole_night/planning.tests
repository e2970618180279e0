// Reads the plan back from the page all through the night, and compares it with a plain model
// that's written from the owner's words and uses none of the plan's code.
import test_tabs { BrowserTab, open_tab, wait }
import ../driver {
  budget, enter_water, fans_field, forecast_field, nothing_needed, plan_lines, scrub_to,
  slider_minute,
}
import ../rules/clock { duration_text, time_text }
import ../rules/estate { Block }
import ../rules/units { difference_text, tenths_text, water_text }
import ./readings { heard }

with test_tabs

data Evening { now: Int, forecast: Int, water: Int, fans: Int }

fn Evening.minutes(self) -> List<Int> { List.filled_by(@now, minute => minute) }

fn Evening.spare(self, block: Block, minute: Int) -> Int? {
  (try heard(block, minute)).open + @forecast - block.stage.limit
}

fn Evening.stake(self, block: Block) -> Int {
  @minutes().sum(minute => max(0, -(@spare(block, minute) else -5)))
}

// A minute is in a run if the nearest needs on either side have under 60 minutes between them.
fn Evening.covered(self, block: Block) -> List<Int> {
  needed = @minutes().filter(minute => (@spare(block, minute) else 0) <= 10)
  @minutes().filter(minute => {
    before = needed.last_where(other => other <= minute) else return false
    after = needed.first_where(other => other >= minute) else return false
    after - before - 1 < 60
  })
}

fn runs_text(covered: [Int], now: Int) -> Text {
  var text = ""
  for index, minute in covered {
    if covered.get(index - 1) != minute - 1 {
      text += if index == 0 { time_text(minute) } else { ", {time_text(minute)}" }
    }

    if covered.get(index + 1) != minute + 1 {
      text += if minute + 1 == now { " onward" } else { "–{time_text(minute + 1)}" }
    }
  }

  text
}

fn warming(block: Block, minute: Int) -> Int {
  inversion = heard(block, minute).map(reading => reading.aloft - reading.open) else 0
  if inversion >= 15 { inversion / 2 } else { 0 }
}

table flow(block: Block) -> Int {
  :millrace   => 11
  :heron_flat => 12
  :willow     => 13
  else        => 0
}

// Returns the lines, the budget and the blocks that need nothing.
fn model(evening: Evening) -> (List<Text>, Text, Text) {
  var shown = List<Text>(), idle = List<Block>()
  var left = evening.water * 10, fans = evening.fans, needed = 0, at_least = ""
  for block in Block.all.sorted_by(block => (-evening.stake(block), Int(block))) {
    covered = evening.covered(block)
    if covered.is_empty() {
      idle.push(block)
      continue
    }

    need = flow(block) * covered.size
    helps = covered.any(minute => warming(block, minute) > 0)
    is_enough =
      covered.all(minute => (evening.spare(block, minute) else 0) + warming(block, minute) > 0)
    candles = if is_enough { "" } else { " and candles" }
    var gets = "Candles"
    if 0 < need <= left {
      gets = "Sprinklers"
      left -= need
    } else if helps and block.equipment == :fan {
      gets = "Fan{candles}"
    } else if helps and fans > 0 {
      gets = "Portable fan{candles}"
      fans -= 1
    }

    var line = "{block.title} | {gets} | {runs_text(covered, evening.now)}"
    line += " | {tenths_text(evening.stake(block))} °·min"
    silent = evening.minutes().count(minute => heard(block, minute) is none)
    if silent > 0 { line += " | {duration_text(silent)} silent" }
    if need > 0 { line += " | {water_text(need)}" }
    if need > 0 and gets != "Sprinklers" { line += " | Keep valve shut" }
    if need > 0 and covered.has(evening.now - 1) { at_least = "at least " }
    needed += need
    shown.push(line)
  }

  var account = "Needed {at_least}{water_text(needed)}"
  account += " Planned {water_text(evening.water * 10 - left)} Left {water_text(left)}"
  if needed > evening.water * 10 {
    account += " Short {water_text(needed - evening.water * 10)}"
  }

  (shown, account, idle.map(block => block.title).join(", "))
}

fn set_up(tab: BrowserTab, evening: Evening) {
  tab.type(forecast_field, difference_text(evening.forecast))
  tab.type(fans_field, "{evening.fans}")
  enter_water(tab, "{evening.water}")
}

fn expect_plan(tab: BrowserTab, evening: Evening) {
  expect (evening, (plan_lines(tab), budget(tab), nothing_needed(tab))) == (evening, model(evening))
}

test "scrubbed back and forth, with every forecast, the plan agrees with a plain model" {
  set_time_limit(5m)
  tab = open_tab("/")
  tab.click("Plan")
  for step in 0..51 {
    evening = Evening {
      now: if step < 17 { 600 } else { step * 233 % 601 },
      forecast: step % 17 * 5 - 40,
      water: step * 389 % 951,
      fans: step % 6,
    }

    set_up(tab, evening)
    scrub_to(tab, evening.now)
    expect_plan(tab, evening)
  }
}

test "at each pause in a played night, the plan agrees with a plain model" {
  set_time_limit(5m)
  tab = open_tab("/")
  tab.set_frame_rate(5)
  tab.click("30 min/s")
  tab.click("Plan")
  var evening = Evening { now: 0, forecast: -40, water: 700, fans: 3 }
  set_up(tab, evening)
  scrub_to(tab, 0)
  while evening.now < 600 {
    tab.click("Play")
    wait(2s)
    if tab.is_visible("Pause") { tab.click("Pause") }
    evening.now = slider_minute(tab)
    expect_plan(tab, evening)
  }
}
