// Invents the sensors' readings from a simple model of a radiation frost. The page sees only the
// readings, and never the model.
import random
import ../rules/clock { Minute, at, night_minutes }
import ../rules/equipment { Activity }
import ../rules/estate { Block }
import ../rules/logbook { Reading }
import ../rules/sensors { report_minutes }
import ../rules/track { Track }
import ./land
import ./script { Outage }

// A curve gives degrees at a few times, and is straight in between.
type Curve = List<(Minute, F64)>

const valley_floor: Curve = [
  (at(21, 0), 4.6), (at(23, 0), 1.3), (at(1, 0), -1.5), (at(3, 0), -3.6), (at(5, 0), -5.0),
  (at(6, 10), -5.6), (at(6, 25), -4.9), (at(7, 0), 1.2),
]

const ridge_top: Curve = [
  (at(21, 0), 6.6), (at(23, 0), 4.8), (at(1, 0), 3.0), (at(3, 0), 1.2), (at(5, 0), -0.4),
  (at(6, 10), -1.0), (at(6, 25), -0.2), (at(7, 0), 3.6),
]

const inversion_strength: Curve = [
  (at(21, 0), 1.6), (at(0, 0), 4.2), (at(3, 0), 5.4), (at(6, 20), 5.8), (at(7, 0), 1.0),
]

const ridge_height = 48.0

// Water that keeps freezing holds a bud at about this temperature.
const under_ice = -0.3

fn value_at(curve: Curve, minute: Minute) -> F64 {
  next = curve.find_where(((time, _)) => time > minute) else curve.size - 1
  ((start, from), (end, to)) = (curve[next - 1], curve[next])
  from + (to - from) * F64(minute - start) / F64(end - start)
}

fn open_air(height: F64, minute: Minute) -> F64 {
  floor = value_at(valley_floor, minute)
  floor + (value_at(ridge_top, minute) - floor) * height / ridge_height
}

// The upper slope already stands in the warm layer, so there's little warmer air above it.
fn inversion(height: F64, minute: Minute) -> F64 {
  value_at(inversion_strength, minute) * ((33.0 - height) / 12.0).clamp(0.12, 1.0)
}

// The temperature that the buds are heading for. Wet buds that lose their water cool by
// evaporation, and end up colder than dry ones.
fn settles_at(block: Block, activity: Activity, open: F64, warmth_aloft: F64) -> F64 {
  match (block.equipment, activity) {
    (:fan, :running) => open + 0.55 * max(0.0, warmth_aloft - 0.5)
    (:sprinklers, :running) => max(open, under_ice)
    (:sprinklers, :failed | :dry) => open - 0.6
    else => open
  }
}

fn tenths(degrees: F64) -> Int { (degrees * 10.0).round().to_int_clamped() }

// `track` says what the block's equipment did all night.
internal fn readings(track: Track, outages: [Outage]) -> List<Reading> {
  block = track.block
  height = land.height(land.center(block))
  var dice = random.new(Int(block)), drift = 0.0, lift = 0.0, sent = List<Reading>()
  for minute in 0..=night_minutes by report_minutes {
    drift = 0.8 * drift + 0.2 * (dice.float() - 0.5)
    open = open_air(height, minute) + drift
    warmth_aloft = inversion(height, minute) - drift / 2.0
    activity = track.samples[max(0, minute - 1)].activity
    lift += 0.6 * (settles_at(block, activity, open, warmth_aloft) - open - lift)
    if outages.any(gap => gap.block == block and gap.from <= minute < gap.until) { continue }

    sent.push(Reading {
      at: minute,
      block,
      buds: tenths(open + lift),
      aloft: tenths(open + warmth_aloft),
      open: tenths(open),
    })
  }

  sent
}
