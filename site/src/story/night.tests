import ../rules/clock { at }
import ../rules/estate { Block }

test "the pond runs dry at 05:40, when Marek says that it has" {
  // Millrace takes 1.1 m³ for 315 minutes, Heron Flat 1.2 for 320, and Willow 1.3 for 170. That
  // would be 951.5 m³, so the last minute falls short.
  dawn = replay(invent(), night_minutes)
  expect dawn.water.ran_dry_at() == at(5, 40)
  watered = [Block.millrace, Block.heron_flat, Block.willow]
  expect watered.map(block => dawn.water.pond.sprinkled_on(block)) == [3462, 3828, 2210]
}

test "Sun Trap's shoots are in danger while The Sink, far colder, is safe" {
  snapshot = replay(invent(), at(6, 0))
  (early, dormant) = (snapshot.track(:sun_trap).current(), snapshot.track(:sink).current())
  expect (early.condition, dormant.condition) == (:danger, :safe)
  expect early.reading is some(mild)
    and dormant.reading is some(cold)
    and cold.buds < mild.buds - 30
}

test "sensors are silent just during their outages" {
  tracks = replay(invent(), night_minutes).tracks.filter(track => track.has_been(:unknown))
  expect tracks.map(track => (track.block, track.minutes(:unknown)))
    == [(Block.fox_gully, 215), (Block.orchard, 20)]
}

test "no later moment rewrites an earlier one" {
  log = invent()
  dawn = replay(log, night_minutes)
  for now in 0..night_minutes by 7 {
    earlier = replay(log, now)
    expect dawn.water.levels.starts_with(earlier.water.levels)
    expect earlier.tracks.all(track => dawn.track(track.block).samples.starts_with(track.samples))
  }
}
