import ./logbook { Logbook, Switch }
import ./nights { reports }
import ./replay { replay }

fn costs(block: Block, buds: [Int?], lift: Int = 0) -> List<Text> {
  log = Logbook(readings: reports(block, buds, lift: lift), switches: [
    Switch { at: 0, block, change: :start(10) },
  ])
  so_far(replay(log, 14)).filter(lesson => lesson.block == block).map(lesson => lesson.cost)
}

test "water is called wasted only if the block was known to be well above its limit" {
  expect costs(:willow, [0, -54, 0]) == ["14.0 m³ of water wasted"]
  expect costs(:willow, [0, -55, 0]).is_empty()
  expect costs(:willow, [0, none, 0]) == ["Silent sensor, 5 min"]
}

test "waste is judged by the open air, and not by the buds that the water kept warm" {
  // Willow's limit is −9.4°. Its buds read −0.3°, with the open air at −5.4° and then at −5.5°.
  expect costs(:willow, [-3, -3, -3], lift: 51) == ["14.0 m³ of water wasted"]
  expect costs(:willow, [-3, -3, -3], lift: 52).is_empty()
}

test "two spells with one cause make one lesson" {
  expect costs(:chapel, [-30, 0, -30]) == ["No protection, 9 min"]
}
