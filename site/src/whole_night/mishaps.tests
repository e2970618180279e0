// The invented night's spells, written out by hand for the page tests that go through all of it.
import ../rules/clock { Minute, at, night_minutes, time_text }
import ../rules/estate { Block }

// Its cause lasts until `mended`. Any of the spell after that is equipment catching up.
pub data Mishap { block: Block, cause: Text, from: Minute, mended: Minute, until: Minute }

fn mishap(block: Block, cause: Str, from: Minute, until: Minute, mended: Minute? = none) -> Mishap {
  Mishap { block, cause, from, mended: mended else until, until }
}

pub const all: List<Mishap> = [
  mishap(:chapel, "No protection", at(5, 5), at(6, 25)),
  mishap(:sun_trap, "No protection", at(4, 50), at(6, 30)),
  mishap(:quarry, "No warm air aloft", at(4, 0), at(6, 35)),
  mishap(:walnut, "Late start", at(2, 25), at(4, 15), mended: at(4, 10)),
  mishap(:fox_gully, "Silent sensor", at(3, 10), at(6, 45)),
  mishap(:school, "Breakdown", at(4, 25), at(5, 15), mended: at(5, 5)),
  mishap(:orchard, "Silent sensor", at(22, 30), at(22, 50)),
  mishap(:cottage, "Stopped early", at(5, 50), at(6, 35)),
  mishap(:millrace, "Breakdown", at(2, 40), at(3, 15), mended: at(3, 10)),
  mishap(:millrace, "Pond ran dry", at(5, 45), at(6, 45)),
  mishap(:heron_flat, "Pond ran dry", at(5, 40), at(6, 45)),
]

pub fn Mishap.is_silence(self) -> Bool { @cause == "Silent sensor" }

pub fn Mishap.kind(self) -> Str {
  if @is_silence() { "silent spell" } else { "cold spell" }
}

// The label of its stretch in the block's row.
pub fn Mishap.button(self) -> Text { "{@block.title} {@kind()} from {time_text(@from)}" }

// How much of a stretch of time has passed by `now`.
pub fn passed(from: Int, until: Int, now: Int) -> Int { now.clamp(from, until) - from }

pub fn Mishap.turns(self) -> List<Int> { [@from, @mended, @until] }

pub fn turns() -> List<Int> { all.flat_map(each_mishap => each_mishap.turns()) }

// Drawing all 601 minutes takes over a minute. So a test takes those at which something changes,
// those on either side, and others at a step that falls out of time with the sensors' reports.
pub fn minutes_around(changes: [Int], step: Int = 13) -> List<Int> {
  List
    .filled_by(night_minutes + 1, now => now)
    .filter(now => now % step == 0 or changes.any(change => (now - change).abs() <= 1))
}
