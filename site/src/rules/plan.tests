import ./clock { Minute }
import ./logbook { Logbook, Reading }
import ./nights { reports }
import ./replay { replay }

// The plan when the blocks that aren't given stay mild.
fn plan_at(
  now: Minute,
  given: [(Block, List<Int?>)],
  settings: Settings = Settings {},
  inversion: Int = 40,
) -> Plan {
  readings = Block.all.flat_map(block => {
    air = given.first_where(pair => pair.0 == block)?.1 else [50, 50, 50, 50]
    reports(block, air, inversion: inversion)
  })

  make(replay(Logbook(readings: readings), now), settings)
}

fn shares(plan: Plan) -> List<(Block, Protection)> {
  plan.lines.map(line => (line.need.block, line.gets))
}

test "a mild night needs nothing, and nor does one that has only just begun" {
  for plan in [plan_at(20, []), make(replay(Logbook(), 0), Settings {})] {
    expect plan.lines.is_empty() and plan.nothing_needed == Block.all
    expect plan.budget
      == Budget { needed: 0, planned: 0, left: 9500, short: 0, may_need_more: false }
  }
}

test "a fan comes with candles unless it lifts the air above the limit" {
  for (air, inversion, gets, adds_candles) in [
    (-17, 15, Protection.fan, false),
    (-18, 15, Protection.fan, true),
    (-17, 14, Protection.candles, false),
  ] {
    plan = plan_at(20, [(:walnut, [50, some(air), 50, 50])], inversion: inversion)
    expect shares(plan) == [(:walnut, gets)] and plan.lines[0].adds_candles() == adds_candles
  }
}

test "a block gets all of its water or none, and a later, smaller need may still fit" {
  // They need 22, 18 and 13 m³.
  given: List<(Block, List<Int?>)> = [
    (:millrace, [-90, -90, -90, -90]),
    (:heron_flat, [-40, -40, -40, 50]),
    (:willow, [-95, -95, 50, 50]),
  ]
  plan = plan_at(20, given, settings: Settings { dusk_water: 35 })
  expect shares(plan)
    == [(:millrace, :sprinklers), (:heron_flat, :portable_fan), (:willow, :sprinklers)]
  expect plan.lines.map(line => line.keeps_valve_shut()) == [false, true, false]
  expect plan.budget
    == Budget { needed: 530, planned: 350, left: 0, short: 180, may_need_more: true }
}

test "portable fans go by stake and then the estate's order, and never to a block with a fan" {
  given: List<(Block, List<Int?>)> = [
    (:ridge, [-36]),
    (:chapel, [-23]),
    (:walnut, [-50]),
    (:sink, [-96]),
  ]
  expect shares(plan_at(5, given))
    == [(:walnut, :fan), (:sink, :portable_fan), (:ridge, :portable_fan), (:chapel, :candles)]
}

test "only a sprinkler block's onward run leaves the need open, whether it's watered or not" {
  expect not plan_at(10, [(:walnut, [-20, -20]), (:millrace, [-20, 50])]).budget.may_need_more
  expect plan_at(10, [(:millrace, [50, -20])], settings: Settings {
    dusk_water: 0,
  }).budget.may_need_more
}

test "with no sensor heard all night, every block is protected throughout" {
  plan = make(replay(Logbook(), 600), Settings {})
  expect plan.lines.map(line => line.need.block) == Block.all
  expect shares(plan).filter(share => share.1 != :candles) == [(:millrace, :sprinklers)]
  expect plan.budget.needed == 600 * (11 + 12 + 13)
}

test "neither later readings nor the one on the clock change the plan" (
  readings: List<Reading>,
  now: Minute,
  settings: Settings,
) {
  passed = readings.filter(reading => reading.at < now)
  expect make(replay(Logbook(readings: readings), now), settings)
    == make(replay(Logbook(readings: passed), now), settings)
}
