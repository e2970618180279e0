// Helpers that make up small nights for the rules' tests.
import ./estate { Block }
import ./logbook { Reading }

// Readings five minutes apart from the start of the night. A none is a missed report.
pub fn reports(block: Block, buds: [Int?], lift: Int = 0, inversion: Int = 40) -> List<Reading> {
  var readings = List<Reading>()
  for index, report in buds {
    temperature = report else continue
    open = temperature - lift
    readings.push(Reading {
      at: index * 5,
      block,
      buds: temperature,
      aloft: open + inversion,
      open,
    })
  }

  readings
}
