import ./clock { Minute }
import ./logbook { Logbook }
import ./nights { reports }
import ./replay { replay }

// The route when the blocks that aren't given stay warm.
fn route_at(now: Minute, given: [(Block, List<Int?>)]) -> List<Block> {
  readings = Block.all.flat_map(block => {
    reports(block, given.first_where(pair => pair.0 == block)?.1 else [50, 50, 50, 50])
  })

  so_far(replay(Logbook(readings: readings), now).tracks).map(stop => stop.block)
}

expect route_at(15, []).is_empty()

test "blocks are ranked by how far they were below their own limit, and for how long" {
  given: List<(Block, List<Int?>)> = [
    (:ridge, [-36, -36, -36, 0]),
    (:chapel, [-32, 0, 0, 0]),
    (:walnut, [-16, -16, -16, 0]),
    (:sink, [-80, -80, -80, -80]),
  ]
  expect route_at(15, given) == [:walnut, :chapel, :ridge]
}

test "a silent minute weighs as much as half a degree" {
  given: List<(Block, List<Int?>)> = [
    (:quarry, [9, -15, 9, 9]),
    (:walnut, [9, -17, 9, 9]),
    (:sink, [50, none, 50, 50]),
  ]
  expect route_at(15, given) == [:walnut, :sink, :quarry]
}

test "a block joins in the minute that it reaches its limit, and ties keep the estate's order" {
  given: List<(Block, List<Int?>)> = [(:walnut, [9, -11]), (:quarry, [9, -11])]
  expect route_at(4, given).is_empty() and route_at(5, given) == [:quarry, :walnut]
}
