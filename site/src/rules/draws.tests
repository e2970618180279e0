import ./clock { Minute }
import ./logbook { Logbook, Switch }
import ./nights { reports }
import ./replay { replay }
import ./units { Flow }

// These valves are opened at dusk, and Heron Flat is in danger from then on.
fn night(flows: [(Block, Flow)], willow: [Int?] = []) -> Logbook {
  Logbook(
    readings: reports(:heron_flat, List.filled(30, some(-30))) + reports(:willow, willow),
    switches: flows.map(((block, flow)) => Switch { at: 0, block, change: :start(flow) }),
  )
}

fn behind_first(log: Logbook, block: Block, now: Minute) -> Text {
  snapshot = replay(log, now)
  behind(snapshot, spells.troubles(snapshot.track(block))[0])
    .map(draw => "{draw.block.name} {draw.water}{if draw.is_wasted { " wasted" } else { "" }}")
    .join(", ")
}

test "the largest amount is first, and ties keep the estate's order" {
  log = night([(:willow, 50), (:heron_flat, 25), (:millrace, 25)])
  expect behind_first(log, :heron_flat, 100) == "willow 4750, millrace 2375, heron_flat 2375"
}

test "a spell gives the amounts once the pond is among its causes, for the blocks that drew any" {
  log = night([(:heron_flat, 100)])
  expect behind_first(log, :heron_flat, 94) == ""
  expect behind_first(log, :heron_flat, 95) == "heron_flat 9500"
}

test "a silent spell gives no amounts, though its sprinklers are dry" {
  expect behind_first(night([(:millrace, 100)]), :millrace, 100) == ""
}

test "a block that gets none of the last water shows the ledger as it stands" {
  // In minute 86 there's 4.0 m³ left, and Millrace takes it all.
  log = night([(:millrace, 100), (:heron_flat, 10)])
  expect behind_first(log, :heron_flat, 86) == "millrace 8600, heron_flat 860"
  expect behind_first(log, :heron_flat, 87) == "millrace 8640, heron_flat 860"
}

test "water is no longer marked wasted once its block turns cold or silent" {
  last_report: Int? = each(some(-55), none)
  log = night(
    [(:heron_flat, 60), (:willow, 40)],
    willow: List.filled(20, some(-54)) + [last_report],
  )
  expect behind_first(log, :heron_flat, 99) == "heron_flat 5700, willow 3800 wasted"
  expect behind_first(log, :heron_flat, 100) == "heron_flat 5700, willow 3800"
  for (now, is_wasted) in [(99, true), (100, false)] {
    costs = lessons.so_far(replay(log, now)).map(lesson => lesson.cost)
    expect costs.has("380.0 m³ of water wasted") == is_wasted
  }
}
