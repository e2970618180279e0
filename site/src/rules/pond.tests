const switches = [
  Switch { at: 1, block: :millrace, change: :start(10) },
  Switch { at: 2, block: :willow, change: :start(7) },
  Switch { at: 4, block: :millrace, change: :fault },
]

test "water flows from the minute that a valve opens until its fault" {
  water = water_at(100, switches, 6)
  expect water.levels == [100, 100, 90, 73, 56, 49, 42]
  expect (water.pond.sprinkled_on(:millrace), water.pond.sprinkled_on(:willow)) == (30, 28)
  expect water.ran_dry_at() is none
}

test "a pond that runs dry gives only what it had" {
  water = water_at(40, switches, 6)
  expect water.levels == [40, 40, 30, 13, 0, 0, 0]
  expect (water.pond.sprinkled_on(:millrace), water.pond.sprinkled_on(:willow)) == (30, 10)
  expect water.ran_dry_at() == 4
}

test "a fan takes no water, and opening a valve twice doesn't double it" {
  odd = [
    Switch { at: 0, block: :walnut, change: :start(9) },
    Switch { at: 0, block: :willow, change: :start(2) },
    Switch { at: 1, block: :willow, change: :start(2) },
  ]
  expect water_at(100, odd, 3).pond.drawdown() == 6
}

test "the blocks' water adds up to the drawdown" (full: u16, changes: List<Switch>, now: Minute) {
  pond = water_at(full, changes, now).pond
  expect Block.all.sum(block => pond.sprinkled_on(block)) == pond.drawdown()
}

test "the forecast goes by the valves that are open now" {
  expect water_at(100, switches, 0).dry_by(switches) is none
  expect water_at(100, switches, 3).dry_by(switches) == 3 + 5
  expect water_at(100, switches, 4).dry_by(switches) == 4 + 8
  expect water_at(40, switches, 4).dry_by(switches) is none
}
